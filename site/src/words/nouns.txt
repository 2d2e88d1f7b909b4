abbey abbot abdomen ability abode absence abyss academy accent accident accordion ace acid acorn
acre acrobat acronym action activity actor actress adage adapter adder addict addition adhesive
adjective admiral admirer adult advantage advent adventure adverb advert adviser affair afternoon
agency agenda agent agony aide ailment airline airplane airport airship airway aisle album alcove
alder ale algorithm alibi alien allergy alley alliance alligator alloy almanac almond aloe alpaca
alphabet altar altitude alto amateur ambition ambulance amoeba amp amulet anagram analogy analyst
ancestor anchovy android anecdote anemone angel angler animal ankle anklet annex anomaly anorak ant
anteater antelope antenna anthem anthill anthology antibody antic antidote antique antler anvil
anxiety apartment ape aperture aphid apology apostle app appetite apple appliance apricot apron
aquarium arbor arc arcade archer architect archway area arena argument aria ark armada armadillo
armchair armful armory armpit army aroma array arrival arrow arsenal art artery artichoke article
artifact artisan artist ascent ash ashtray asp aspect aspen assassin assembly asset assistant aster
asterisk asteroid astronaut asylum athlete atlas atmosphere atoll atom attic attitude attorney
auction audience aunt aura aurora author authority autumn avalanche avatar avenue aviary aviator
avocado awning axe axiom axle azalea baboon baby backbone backpack badge badger bagel baker bakery
balcony bale ball ballad ballet balloon ballot balm banana band bandit bangle banjo banker banner
banquet barb barber bard barn barnacle baron barrel barrier basement basin basket bath baton
battery bay bazaar beach beacon bead beagle beak beaker bean beard bearer beast beater beauty
beaver bedroom bee beech beehive beer beet beetle beggar beginner being belief bell belly belt
bench beret berry berth beverage bib bicycle bike bin birch bird birth birthday biscuit bishop bit
blade blanket blazer blender blizzard blob blouse boar body bog bolt bone bonfire bonnet bonus
booklet booth bottom bough boulder boundary bounty bouquet boxer boy bracelet bracket brain bramble
breadth breakfast breath breeze brick bride bridge bridle brigade brim brooch brook broom broth
brother brow bucket buddy buffet bugle builder building bulb bull bullet bumper bun bunch bungalow
bunk bunker bunny buoy burger burglar bus bush butcher butler butterfly buyer buzzard byte cab
cabbage cabin cabinet cable cadet cafe cage cake calendar calorie camel cameo camera camper campus
canal canary candidate candle candy cane cannon canoe canopy canteen canvas canyon capacity cape
caper capital capsule captain caption captive car caramel carat caravan carcass card cardigan
cardinal career caretaker carnation carnival carol carousel carpenter carpet carriage carrier
carrot cart cartel carton cartoon cartridge case cashier casino cask casket castle cat catalog
catapult catcher category cathedral cauldron cave cavern cavity cedar ceiling celebrity cell cellar
cellist cello cemetery census cent centaur centipede century ceramic cereal ceremony chair chalet
chalice chamber champ champion chance channel chap chapel chapter character charger chariot charity
charter chasm checker cheek cheese cheetah chef chemical chemist cherry cherub chest chestnut chick
chicken chief chimney chimp chin chipmunk chisel chive chocolate choice choir chord chore chorus
chum chunk church chute cider cigar cinder cinema circuit circus citadel citizen city clam clan
clarinet class classic clause cleaner clerk client cliff climate climber clinic cloak clock closet
cloth cloud clove clover clown club clue coal coat cobble cobra cobweb coconut cocoon code coffee
coffin coin collar collection college colony colt column comedy comet comic comma commercial
committee community company compass computer comrade concept concert condition condor cone
conference consumer content contest context continent cookie coral cord core cork corner corridor
costume cot cottage couch council counter country county couple coupon course court cousin cove cow
coward cowboy coyote crab cracker cradle crag crane crate crater crayon creation creator creature
creek crest crevice crew crib cricket crime critic crocodile crook crow crumb crust crutch crystal
cub cube cuckoo cucumber cue cuff culture cup cupboard curb current curry curtain cushion custom
customer cyclist cyclone cygnet cylinder cymbal cynic cypress dad daffodil dagger dairy daisy dale
dame dancer dandelion danger daughter day deacon deadline dealer dean death debt debtor debut
decade decimal decision deck decoy deed default defect defendant defender defense deficit
definition degree deity delta demon den density dentist department depot depression depth deputy
derby descent designer desk desktop dessert destiny detective detector detour developer device
devil diagram dialect diamond diary diet difference dime dimple diner dinghy dinner dinosaur
diploma direction director disaster disc disco discussion disease dish disk distance district ditch
diver doctor document doe dog doll dollar dolphin domain dome donkey donor door doorway dose dove
dozen dragon drake drama drawer drawing dreamer dresser driver drone droplet drought drug drummer
duchess duckling duct duel duet duke dune dungeon duty duvet dwelling dynamo dynasty eagle ear
eardrum earl earlobe earring earthworm earwig easel eater eatery economy eddy edge edict edifice
edition editor editorial educator eel effect effort egg ego egret elbow elder election electron
elegy element elephant elevator elixir elk ellipse elm embassy ember emblem embryo emerald
emergency emotion emperor empire employee employer empress emu enamel enclave encore ending endive
enemy energy engine engineer enigma ensemble enterprise entity entrance entrant entry envelope
envoy enzyme epic episode equation equator era eraser ermine errand error eruption escalator
escapade espresso essay essence estate estuary ethic eulogy euro evening event evergreen ewe exam
example executive expanse expense expert explorer extent extra eyeball eyebrow eyelash eyelid fable
fabric fact factor factory fad failure fairy falcon family fang fantasy fare farmer fate father
fault fawn feat feather feature fee feeling fellow female fence fender fern ferret ferry festival
fever fiber fiddle field fiend fig fighter fin final finch finger fir firefly fist fjord flake
flame flannel flask flaw flea fleet flight floor florist flute foal foe folder folk folly font food
forest fort fortress fortune forum fossil fountain fowl fox fraction fragment freckle freezer
fridge friend frill fringe frog frond front frontier frost fruit fudge fume funeral funnel fur
furnace furrow future gadget gait gala galaxy gale gallery galley gallon game gander gang gap
garage garden gardener garland garment garnet gas gate gateway gazebo gazelle gazette gear gecko
geek gel gem gemstone gender gene general generation generator genie genius genre gent geode
geologist geranium gerbil germ geyser gherkin ghetto ghost ghoul giant gift gill giraffe girl
glacier glade gland glass glen glider globe glory glove gnat gnome goal goat goblet goblin god
goddess gong gorge gorilla government gown grade grain gram granny grape graph grass grave grid
grocer groove grouse grove grub guest guild guitar gulf gull gully gum gun guru gust gut gutter guy
gym gymnast habit habitat hair haircut hall hallway halo ham hamlet hammock hamper hamster handbag
handful hangar harbor hare harmony harp harpoon hat hatchet haven hawk hazard hazel headache header
headline hearing heart hearth heater heath heaven hedge hedgehog heel height heir helmet helper hen
herald herb hermit heroine heron herring hexagon highway hiker hill hinge hip hippo history hive
hobby hog holder hole holiday hollow home hood hoop horizon horn hornet horror horse hose hospital
hostage hostel hotel hound hour house hub hue hull human hunter hurdle hurricane husband husk hut
hyacinth hybrid hydrant hyena hymn hyphen iceberg icebox icecap icicle icon idea ideal identity
ideology idiom idler idol idyll igloo iguana illness illusion image imp impact impulse inch
incident incisor income index individual industry infant inferno ingot inhaler initial injury ink
inkling inlet inmate inn inning input inquest inquiry insect insider insight inspector instance
instant instinct instrument intake integer intellect interior intern interval intruder invader
invasion invention inventor investment investor invitation invoice ion iris irony island islander
isle islet isotope italic item jackal jacket jade jaguar jail jar javelin jaw jay jeep jelly jersey
jester jet jetty jewel jig jigsaw job jockey joint joker journal journey joy jug juice jumper
jungle juror jury kangaroo kayak kebab keel keeper keepsake keg kennel kernel kestrel kettle key
keyboard keyhole keynote keypad keystone keyword kid kidney killer kiln kilo kilt kimono king
kingdom kiosk kit kitchen kite kitten kiwi knee knight knob knoll knuckle koala lab lace lad ladder
ladle lady lagoon lair lake lamb lamp lance landlord landmark lane language lantern lapel laptop
larch larder lark laser lathe lattice law lawn lawyer layer layout leader leaflet league learner
leash lecturer ledge ledger leech leek leftover leg legacy legend legion legume lemming lemon lemur
lender length lens lentil leopard leotard lesion lesson letter lettuce lever lexicon liar liberty
library lichen lid lifeboat lifetime lighter lilac lily limb lime limerick limpet linen liner lion
lip liquid listener liter liver lizard llama lobby lobe lobster location locker locket locust loft
logo lord lorry loser loss lot lotion lottery lotus lover lullaby lump lunch lung lute luxury lynx
lyre lyric lyricist machine magazine maggot magician magnet magpie maid major maker male mall
mallard mallet mammal mammoth manager mane manner manor mansion mantle manual maple marathon marble
mare margin marker marriage marsh mascot mass mast mat material mattress mayfly mayor maze meadow
meal meaning mechanic medal medic medicine medley meerkat meeting melody melon member membrane memo
memoir memorial memory mentor menu merchant mercy merger mermaid mesh message messenger metal
metaphor meteor meter method microbe midge mile mill million miner mineral minister minnow minor
mint minute miracle mirage mirror mission mist mite mitten mixer mixture moat mode modem mole
molecule moment monitor monk monkey monsoon monster month monument mood moon moor moral morning
morsel mosaic mosque moss motel moth mother motion motive motor mound mountain mouth movement movie
muffin mug mule mummy mural muscle museum mushroom musician mussel mystery myth napkin nation
native nature navy neck necklace nectarine needle negative neighbor nephew nerve net nettle network
neuron neutron newborn newcomer newsletter newspaper newt niche nickel nickname niece night
nightmare node noise nomad noodle nook norm nose nostril notch notebook notion noun novel novelty
novice nozzle nugget number nun nursery nut nymph oak oar oat oath oboe obstacle occasion ocean
octagon octave octopus ode odor offense office officer official ogre olive omelet omen onion opal
opener opening opera operation operator opinion opponent opposite optician optimist option oracle
orange orator orb orca orchard orchestra orchid ordeal ore organ organism origin oriole ornament
orphan osprey ostrich otter ounce outcome outfit outing outlaw outlet outlook outpost output oval
oven owl owlet owner oxide oyster package packet pact paddock padlock page pageant pail pain
painter painting pair pal palace palette palm pan pancake panda pane panel pansy panther pantry
paper parable parachute paradox paragraph parcel parent parish parlor parrot parsnip particle
partner party passage passenger passion passport pastel pastime pastry pasture path patient patio
patron pattern pavement paw pawn payment pea peach peacock peak peanut pear pearl peasant pebble
pecan pedestal pelican pellet pelt penalty pencil pendant pendulum penguin peninsula pennant penny
pension peony pepper percent perfume peril period person pest petal petition phase pheasant photo
phrase piano pickle picnic picture pie piece pier pig pigeon piglet pike pilgrim pill pillar pillow
pilot pine pint pioneer pipe pirate pistol piston pit pitcher pixel pizza plain plane planet plank
plaque plastic plate plateau platform platter player plaza plea pleasure plum plumber plume pocket
pod poem poet pole policy pond pony poodle pool poplar poppy population porch pore port portal
porter portion portrait position poster posture pot potion pouch powder power prairie prank prawn
prayer predator premium present president pressure price priest prince princess printer prism
prison prize problem product production professor profile program prong proof property prophet
protein proverb province pub pudding puddle pulley pulse puma pumpkin pun pup pupil puppet puppy
purpose purse pylon pyramid python quail quality quantity quarry quart quarter quay queen query
quest quill quilt quirk quota rabbit raccoon racer rack racket radar radio radish raft rafter rag
rail railway rainbow raincoat raisin ramp ranch ranger rapid rascal rat ratio ration raven ravine
ray razor reaction reactor reader reading reality realm receipt receiver reception recess recipe
recital recorder recovery rectangle reed reef referee reflex refuge refugee refusal regime regiment
region regulation rein relation relative relic religion remainder remedy reminder remnant removal
rental replica reporter reptile republic reputation reservoir resident residue resin resource
response restaurant retina retirement reunion revenue reversal revision revival revolution rhino
rhythm rib ribbon riddle rider ridge rifle rift rim rind rink riot rite ritual rival river riverbed
road robber robe robin robot rocket rod rodent rodeo rogue role roller roof rook room rooster root
rope rose route routine rubber ruby rudder rug ruler rumor rune rung runner runway sack saddle
safari saga sage sailor saint salad salary sale salon salt sample sand sandal sandwich sapling
sapphire sardine sash satchel satellite sauce saucer sauna sausage scale scallop scandal scanner
scarab scarecrow scene scent scheme scholar school science scientist scone scooter scorpion screen
script scroll sculptor sea seabed seabird seagull seahorse seam seaport seashell seashore season
second secret secretary sect section sector sedan sedge sediment seed seedling seeker segment
seizure selection seller semester seminar senate senator sender senior sensation sensor sentence
sentiment sentinel sentry sequel sequence sequin serenade sergeant serial sermon serpent servant
server service session setback settee setting settlement settler setup sewer shack shadow shaft
shallot shampoo shamrock shanty shard shark shawl sheet shell shepherd sherbet sheriff shilling
shin shingle shipment shirt shoal shoe shoelace shopper shore shortage shortcut shot shoulder shrew
shrimp shrine shrub shutter shuttle sibling side sieve sight signature silk sill singer sir siren
sister site size skater skeleton skill skillet skirt skull skunk sky skylark skylight skyline slab
slate sled sledge sleeve sleigh slipper slogan slope slot sloth slug snack snail snake snout soap
society sock socket soda sofa soldier sole solo solution son song sonnet sorrow soul soup source
space spade spaniel sparrow speaker spear speck speech sphere spice spider spike spine spiral spire
spirit sponge spool spoon spore sport spout sprig spruce squad square squid squirrel stable stadium
staff stag stage stair staircase stairway stake stallion stance standard stanza staple stapler
starling starter statement station statue statute steak steamer steed steeple stencil steppe stereo
steward sticker stigma stilt stinger stint stoat stocking stone stool stopper stork story stove
strait strand stranger strategy straw streamer street strength stretcher striker string stripe
structure stub stud student studio stump stunt style subject submarine substance suburb subway
success suffix sugar suitcase suite sultan summary summer summit sun sunbeam sundial sunflower
sunrise sunset supper surgeon surname swamp swan sweater sword syllable symbol symphony symptom
synonym syringe syrup system tab table tablet taco tactic tadpole tail tailor tale talent talon
tank tanker tapestry tart task tassel tavern taxi tea teacher teacup team teammate teapot teardrop
teaspoon technique teddy tee teen teenager telegram telephone telescope teller temper tempest
template temple tempo tenant tendency tendon tendril tenet tenor tension tent tentacle tenth term
terminal termite tern terrace terrain terrapin terrier territory terror testament tester text
textbook textile texture theater theatre theft theme theorem theory therapist therapy thicket thigh
thimble thing thinker third thistle thong thorn thought thousand threat threshold thriller throat
throne throng throttle thrush thug thumb tiara ticket tide tier tiger tile timber timeline timer
tin tint tissue title toad toaster toddler toe toffee toga toilet token toll tomb tome ton tone
tongue tonic tool topic torch torrent torso tortoise toucan tourist towel tower town toxin toy
tractor trader tradition tragedy trailer trainer trait traitor tram trance tray treatment treaty
tree trench trend trial triangle tribe tribute trinket trio tripod troll trolley trombone troop
trophy trough trowel truce truck truffle trumpet trunk truth tsar tsunami tub tuba tube tuft tulip
tunic tunnel turban turbine turkey turnip turret turtle tusk tutor twig twin tycoon typeface
typhoon typist typo tyranny tyrant tyre udder ukulele ulcer umbrella umpire uncle underdog unicorn
uniform union unit universe upland urchin urn usage user utensil utility vacancy vacation vaccine
vacuum vale valet valley valve vampire van vandal vane vapor variety vase vat vault vector vegan
vegetable vehicle veil vein velocity vendor veneer venue veranda verb verdict verge verse version
vessel vest vestige vet veteran viaduct vial vicar vice victim victor victory video viewer villa
village villain vine vineyard viola violet violin viper virtue virus visa vision visitor visor
vista vitamin voice vole volume voter vowel voyage vulture wafer waffle wage wagon waist waiter
walker wall wallet walnut walrus wand war ward warden wardrobe warning warren warrior wart wasp
waterfall way weapon weasel weaver web website wedding weed week weekday weekend weevil weight weir
well whale wheel whim whisker wick widow width wig willow windmill window wine wing winner winter
wire witch wizard wombat wood word worker workshop world worm wreath wren wrist writer yacht yak
yam yard yarn year yeti yew yogurt yoke yolk youth zebra zenith zephyr zero zipper zither zombie
zone zoo
