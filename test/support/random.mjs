// Draws whole numbers, which are the same on every run of a script.
let seed = 1
export const below = limit => (seed = (seed * 48271) % 2147483647) % limit
