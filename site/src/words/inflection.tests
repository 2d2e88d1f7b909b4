expect ["STONE", "FINCH", "LILY", "KEY"].map(stem => with_s(stem)).join(" ")
  == "STONES FINCHES LILIES KEYS"

expect verb_forms("CARE") == ["CARE", "CARES", "CARED", "CARING"]
expect verb_forms("CARRY") == ["CARRY", "CARRIES", "CARRIED", "CARRYING"]
expect verb_forms("AGREE") == ["AGREE", "AGREES", "AGREED", "AGREEING"]
expect doubling_verb_forms("SCAR") == ["SCAR", "SCARS", "SCARRED", "SCARRING"]
expect compared_forms("HEAVY") == ["HEAVY", "HEAVIER", "HEAVIEST"]
expect compared_forms("SAFE") == ["SAFE", "SAFER", "SAFEST"]

test "adverbs" {
  stems = ["CALM", "BASIC", "EERIE", "GENTLE", "SOLE", "SHY", "ICY"]
  expect stems.map(stem => with_ly(stem)).join(" ")
    == "CALMLY BASICALLY EERILY GENTLY SOLELY SHYLY ICILY"
}
