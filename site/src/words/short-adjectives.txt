airy angry bare black bland blank bleak blue blunt bold bossy brave breezy brief bright brisk broad
brown bulky bumpy busy calm cheap cheeky cheery chewy chilly choppy chubby chunky clean clear
clever close cloudy clumsy coarse cold cool cozy crafty crazy creamy creepy crisp crude curly cute
damp dark deadly dear deep dense dirty dizzy dreamy dry dull dusty early earthy easy edgy eerie
empty faint fair fancy fast few fierce fine firm fluffy foggy fond frail fresh friendly frosty full
funny fuzzy gentle gloomy glossy grand grassy gray great greedy green gritty grumpy guilty hairy
handy happy hard hardy harsh hasty hazy healthy hearty heavy hefty high holy huge humble hungry
icky icy itchy jolly juicy keen kind lame large late lazy leafy leaky lean lengthy light likely
lively lofty lonely long loose loud lovely low lucky lumpy mean meaty meek mellow merry messy
mighty mild misty moist moody mossy muddy murky narrow nasty near neat needy new nice nimble noble
noisy odd oily old pale petty pink plain plump polite poor pretty proud pure quick quiet rainy rare
raw ready rich ripe risky rocky rosy rough round rude rusty safe salty sandy sane scaly scarce
scary shabby shady shaggy shaky shallow sharp shiny short showy shrewd sick silky silly simple
skinny sleek sleepy slick slight slimy slow small smart smoky smooth snowy soft soggy soon sore
sour sparse speedy spicy stale stark steady stealthy steamy steep stern sticky stiff still stingy
stocky stony stormy stout straight strange strict strong stuffy sturdy subtle sunny sure sweet
swift tall tame tasty tense terse thick thirsty thorny thrifty tidy tight tiny tough tricky true
ugly vague vast warm wary wavy weak wealthy weary weird white wide wild windy wise witty worthy
young
