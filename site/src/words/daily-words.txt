scar delta flag atlas fable skate crate giant speed pedal metal
flow sleep nest class cube tide wheat frost start color siren
image eagle name wagon smile moth spoon ball pasta snail comet
medal clear edge hazel blade globe hinge uncle tent bread hive
mole tune dune glove lace pulse lime fruit nurse post scout
ghost mouth soap paper cover spine badge seal fish snow tree
treat grass point trace meal cream charm lane star coin easel
tutor soil step boat seat canal apple hare face diver drop
tile elbow rail couch dove grove yeast gear water model union
grin trade tour aroma rhyme whole team mount radar heart chair
ankle robe tuna date place banjo cocoa drain apron power care
ride mist bride guide loop skin hair solar pole group spare
arena scale route word inlet wave slate tube price match path
white goose foot cage camel twin juice clam vase iron deer
crab tower camp chain space fresh score shape shine code plate
east dime lunar wire home diner fever actor crop reach swing
gate line latch side humor robin pier music cloth flood crest
verse aunt lodge purse horse local spade feast sauce reed maple
head dish manor clean pride brush least vine meter pipe idea
flash north stone offer river polar bacon echo chase knot cargo
year queen shop stage flame peace glow scent watch ranch case
tiger heron magic able stamp frame taste cord glass cheer pear
patch attic scoop scene bore linen olive rose dance roast hotel
clap farm room time token slide core paint bean fair cobra
drive rice knife paste lemon plane waste cafe earth door teach
steel train cash bead slope item crow lunch koala noise green
zero curve agent zone tail melon sheep stem pine chest straw
sweet rain sofa stove beam chin hedge angel haven hose level
tram event alive lamp total photo acre nose floor youth race
ruler llama stair cane swim shade elder dome clove toast area
moon lava seed cape brass crane soup page plum royal plant
mint toad sail coal mine snake lever salad heat coat grain
tale panda phone tooth ladle robot alarm pair state angle house
coach south dust lake cedar table grape quiet moose spot smoke
