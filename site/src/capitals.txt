................... ................... ................... ................... ...................
........##+........ ...+#########+..... ......+######++.... ...#########+...... ....###########....
........###........ .....###...###+.... .....+##+...+##.... ....+###..+###+.... .....+##+....+#....
.......+###+....... .....###...+###.... ....+##+.....+#.... ....+###....###.... .....+##+....++....
.......#+###....... .....###...+###.... ....###+......+.... ....+###....###+... .....+##+...+......
......+#.###+...... .....###..+###..... ....###............ ....+###....+###... .....+##+..+#......
......#+.+##+...... .....########...... ...+###............ ....+###....+###... .....+#######......
......#...###...... .....###...###+.... ...+###............ ....+###....+###... .....+##+...#......
.....+#+++###+..... .....###....###+... ....###............ ....+###....+###... .....+##+...+......
.....#+++++###..... .....###....###+... ....###+......+.... ....+###....###+... .....+##+..........
....+#.....###+.... .....###....###+... ....+##+.....##.... ....+###....###.... .....+##+.....#....
....#+.....+###.... .....###...####.... .....+##+...+#+.... ....+###..+###..... .....+##+....+#....
...###+...+#####... ...+#########+..... ......+######+..... ...#########+...... ....###########....
................... ................... ................... ................... ...................
................... ................... ................... ................... ...................
................... ................... ................... ................... ...................
................... ................... ................... ................... ...................
....+##########.... ......+######++.... ..+#####+.+#####+.. ......+#####+...... ......+######......
......###.....#.... .....###....+##.... ....###.....###.... ........###........ ........###........
......###.....#.... ....###......+#.... ....###.....###.... ........###........ ........###........
......###...+...... ...+###.......+.... ....###.....###.... ........###........ ........###........
......###...#...... ...###+............ ....###.....###.... ........###........ ........###........
......#######...... ...###+............ ....###########.... ........###........ ........###........
......###...#...... ...###+....++++.... ....###.....###.... ........###........ ........###........
......###...+...... ...###+....+###.... ....###.....###.... ........###........ ........###........
......###.......... ...+###.....+##.... ....###.....###.... ........###........ ........###........
......###.......... ....###.....+##.... ....###.....###.... ........###........ ........###........
......###.......... .....###....###.... ....###.....###.... ........###........ ........###........
....+######........ ......+######++.... ..+#####+.+#####+.. ......+#####+...... ........###........
................... ................... ................... ................... ........###........
................... ................... ................... ................... ....++..###........
................... ................... ................... ................... ....+#+###+........
................... ................... ................... ................... ...................
...######+.+####... ....+#####+........ .#####+.....+#####. ..+####.....####+.. ......#######......
....+###....##..... ......###.......... ..+####.....####+.. ....####.....+#.... ....+##+...+##+....
....+###...#+...... ......###.......... ..+####.....####+.. ....####+....+#.... ....###.....###....
....+###..#+....... ......###.......... ..+#+##+...++###+.. ....#####+...+#.... ...+##+.....###+...
....+###+#+........ ......###.......... ..+#.###...#.###+.. ....#++###+..+#.... ...###+.....+###...
....+######........ ......###.......... ..+#.+##+.++.###+.. ....#+.####..+#.... ...###+.....+###...
....+#######....... ......###.......... ..+#..###.#..###+.. ....#+..####.+#.... ...###+.....+###...
....+###.####...... ......###.......... ..+#..####+..###+.. ....#+...####+#.... ...###+.....+###...
....+###..###+..... ......###.......... ..+#..+###...###+.. ....#+...+#####.... ...+##+.....###+...
....+###...###+.... ......###.....#.... ..+#...###...###+.. ....#+....+####.... ....###.....###....
....+###...+###+... ......###.....#.... ..+#.........###+.. ....#+.....+###.... ....+##+...+##+....
...######+..+####.. ....+##########.... .####......+######. ..+####.....+##.... ......+#####+......
................... ................... ................... ................... ...................
................... ................... ................... ................... ...................
................... ................... ................... ................... ...................
................... ................... ................... ................... ...................
....#########+..... ......#######...... ...+#########...... ......+######+..... ...+###########+...
.....+###..###+.... ....+##+...+##+.... .....###..+###..... .....##+....##..... ...++...###...++...
.....+###..+###.... ....###.....###.... .....###...+##+.... .....##.....+#..... ...++...###...++...
.....+###...###+... ...+##+.....###+... .....###...+##+.... ....+##+........... ........###........
.....+###..+###.... ...###+.....+###... .....###...###+.... ....+####++........ ........###........
.....+###..###+.... ...###+.....+###... .....###++###+..... .....########...... ........###........
.....+#######+..... ...###+.....+###... .....###+###+...... ......+#######..... ........###........
.....+###.......... ...###+.....+###... .....###..###+..... .........+####+.... ........###........
.....+###.......... ...+##+.....###+... .....###..+###..... .....+.....+##+.... ........###........
.....+###.......... ....###.....###.... .....###...###+.... .....#......##+.... ........###........
.....+###.......... ....+##+...+##+.... .....###...+###.... .....##....+##..... ........###........
....######+........ ......+#####+...... ...+#####+..####+.. .....+######+...... ......+#####+......
................... .........+#+....... ................... ................... ...................
................... ..........####..... ................... ................... ...................
................... ...........+##..... ................... ................... ...................
................... ................... ................... ................... ...................
...######...####+.. ...#####+...+###... ######...###...#### ...######..####.... ...+#####...###+...
....+##+.....+#.... ....+##+......#.... .+##+....###....++. ....+###....#+..... .....###.....#.....
....+##+.....+#.... .....###.....++.... .+###...+###+...#.. .....+###..+#...... .....+###...++.....
....+##+.....+#.... .....###+....#..... ..###+..#####...#.. ......###++#....... ......###+..#......
....+##+.....+#.... .....+###...++..... ..+##+..#.###..++.. ......+####+....... ......+###.#+......
....+##+.....+#.... ......###+..#+..... ..+###.+#.###+.#+.. .......+###........ .......#####.......
....+##+.....+#.... ......+###.+#...... ...###.++.+###.#... ........###+....... ........###+.......
....+##+.....+#.... .......###.++...... ...###+#...###++... .......+####+...... ........###........
....+##+.....++.... .......###+#....... ...+####...####+... ......+#.+###...... ........###........
....+###.....#+.... .......+###+....... ....###+...+###.... ......#...###+..... ........###........
.....###+...+#..... ........###........ ....###....+###.... .....#+....###+.... ........###........
......+######...... ........+##........ ....+##.....##+.... ...+###+..######... ......+######......
................... ................... ................... ................... ...................
................... ................... ................... ................... ...................
................... ................... ................... ................... ...................
...................
....+##########....
....++.....###+....
....++....####.....
.........+###......
........+###+......
........###+.......
.......####........
......+###.........
......###+.........
.....####.....#....
....+###.....+#....
....###########....
...................
...................
...................
