aardvark abacus abatement abbey abbot abdication abdomen abduction aberration ability abode
abortion abrasion abscess absence absentee abstention abyss academy accession accessory accident
accolade accomplice accordion accountant accusation accuser ace acetate achiever acid acorn
acquittal acre acrobat acronym action activist activity actor actress actuality actuary adage
adaptation adapter adder addiction addition additive adhesive adjective adjunct adjustment adjutant
admiral admirer admission admonition adolescent adoption adornment adult advantage advent adventure
adventurer adverb adversary adversity advert advertiser adviser advisor aerosol affair affection
affidavit affinity affliction aficionado aftermath afternoon aftershock aftertaste agency agenda
agent aggressor agitator agnostic agony agreement aide ailment airbag airdrop airfield airlift
airline airliner airplane airport airship airstrip airway aisle album alchemist alcohol alcoholic
alcove alder ale algorithm alias alibi alien alignment allegation allegiance allegory allergen
allergy alley alleyway alliance alligator allocation allotment allowance alloy allusion almanac
almond aloe alpaca alphabet altar alteration altitude alto amateur ambassador ambiguity ambition
ambulance amendment amenity amoeba amp amphibian amplifier amplitude amputation amulet amusement
anagram analogy analyst anarchist ancestor anchovy android anecdote anemone anesthetic angel angler
animal animation animator ankle anklet annotation announcer annoyance annuity anomaly anorak ant
antacid antagonist anteater antelope antenna anteroom anthem anthill anthology antibiotic antibody
antic antidote antique antiquity antiseptic antler anvil anxiety apartment ape aperture aphid
aphorism apocalypse apology apostle apostrophe apothecary app apparition appearance appendage
appetite appetizer apple applet appliance applicant appraisal appraiser approval apricot apron
aptitude aquarium aqueduct arbitrator arbor arboretum arc arcade archbishop archer architect
archivist archway area arena argument aria aristocrat ark armada armadillo armament armband
armchair armful armistice armory armpit armrest army aroma arrival arrow arsenal arsonist art
artery artichoke article artifact artisan artist artwork ascension ascent ascetic ash ashtray asp
aspect aspen aspirant aspiration assailant assassin assembly assertion assessment assessor asset
assignment assistant assortment assumption assurance aster asterisk asteroid astrologer astronaut
astronomer asylum atheist athlete atlas atmosphere atoll atom atomizer atrocity attachment attacker
attainment attendance attendant attention attic attitude attorney attraction auctioneer audience
auditor auditorium aunt aura aurora author authority autocrat automobile autopsy autumn avalanche
avatar avenger avenue aversion aviary aviator avocado awning axe axiom axle azalea baboon baby
babysitter bachelor backache backbone backdoor backdrop background backhand backlash backpacker
backrest backslash backstroke backup backwater backyard badge bagel bagpipe baguette bailiff
bailout baker bakery balcony bale ball ballad balladeer ballerina ballet ballot ballpark ballpoint
ballroom balm banana band bandanna bandit bandleader bandstand bandwagon bandwidth bangle banister
banjo banker banknote bankroll bankruptcy banner banquet baptism barb barbarian barbell barber
barcode bard baritone barn barnacle barometer baron baroness barracuda barrage barrel barrier
barrister bartender baseball baseline basement basilica basin basket basketball bassoon bastion
batch bath bathhouse bathrobe bathroom bathtub baton battalion battery battlement battleship bay
bayonet bazaar beachball beachhead beacon bead beagle beak beaker bean beanbag beanstalk beard
bearer beast beater beautician beauty beaver bedbug bedpost bedroom bedsheet bedspread bedtime bee
beech beehive beekeeper beer beet beetle beggar beginner beginning behavior being belfry belief
believer bell bellhop belly belonging belt bench benchmark benefactor bequest beret berry berth
bestseller betrayal beverage bib bidder bigot bike bikini billboard billfold billion bin binder
binding binocular biochemist biographer biography biologist biplane birch bird birdbath birdcage
birdhouse birth birthday birthmark birthplace birthright biscuit bishop bistro bit blackberry
blackbird blackboard blackout blacksmith bladder blade blazer blender blessing blizzard blob
blockage blogger bloke bloodhound bloodline blouse blowout blowtorch bluebell blueberry bluebird
blueprint boar boardroom boardwalk boathouse boatyard bobcat bobsled bodice body bodyguard bog
boiler bomber bombshell bonanza bone bonfire bonnet bonus bookcase bookend booking bookkeeper
booklet bookmaker bookseller bookshop bookstore bookworm boomerang booster booth bootlace
bootlegger borderline borough borrower botanist bottleneck bough boulder boulevard bouncer boundary
bounty bouquet boutique bowler boxcar boxer boy boyfriend bracelet brain brainwave bramble
breadcrumb breadstick breadth breakage breakaway breakdown breakfast breakout breakup breakwater
breath breeder breeze brewer brewery brick bricklayer bride bridegroom bridesmaid bridgehead bridle
briefcase briefing brigade brigadier brim brochure broker brooch brook broom broomstick broth
brother brow brownie browser brunch brunette buccaneer bucket buddy buffet bugle bugler builder
building bulb bulkhead bull bulldog bulldozer bullet bulletin bullfight bullfrog bullhorn bullpen
bulwark bumblebee bumper bun bunch bungalow bunk bunker bunny bureau bureaucrat burger burglar
burglary burial burner burnout burrito bus bush business busybody butler buttercup butterfly
buttonhole buttress buyer buzzard buzzword bylaw byline byproduct bystander byte byway cab cabaret
cabbage cabin cabinet cadence cadet cafe cafeteria cake calamity calculator calendar caliber caller
calorie camcorder camel cameo camera campaigner camper campfire campground campsite campus canal
canary candidacy candidate candle candy cane canister cannibal cannon cannonball canoe canon canopy
cantaloupe canteen canvas canyon capability capacitor capacity cape caper capillary capital
capitalist capitol cappuccino capstone capsule caption captive captor car carafe caramel carat
caravan carcass card cardigan cardinal career caregiver caretaker caricature carnation carnival
carnivore carol carousel carpenter carpool carport carriage carrier carrot carryover cartel
cartload carton cartoon cartoonist cartridge carver carving case caseload cashew cashier casino
cask casket casserole cassette castaway castle casualty cat catalogue catalyst cataract catcher
catchword category caterer cathedral catwalk cauldron cavalcade cavalier cave caveat cavern cavity
ceasefire cedar ceiling celebrity cell cellar cellist cello cellphone cemetery census cent centaur
centennial centimeter centipede centrifuge century ceramic cereal ceremony chainsaw chair chairlift
chalet chalice challenger chamber chameleon champ chance chancellor chandelier chap chapel chaplain
chapter character charade charger chariot charity charlatan chaser chasm cheater checkbook checker
checklist checkout checkpoint checkroom checkup cheek cheekbone cheese cheesecake cheetah chef
chemical chemist cherry cherub chessboard chest chestnut chick chicken chickpea chief chieftain
childhood chimney chimp chimpanzee chin chipmunk chive chocolate choice choir choirboy chopper
chopstick chord chore chorus chowder chromosome chronology chum chunk church churchgoer churchyard
chute cider cigar cigarette cinder cinema cipher circuit circus cistern citadel citation citizen
city civilian claimant clam clamshell clan clapper clarinet clarion class classic classifier
classmate classroom clause cleaner cleanup clearance clearing cleaver cleric clerk cliche client
cliff climate climber clincher clinic clipboard clipper clipping clique cloakroom clockmaker closet
closure cloth clothespin clove clover club clubhouse clue coal coalition coaster coastguard
coastline coating coauthor cobble cobbler cobra cobweb cockatoo cockpit cockroach cocktail coconut
cocoon coffee coffeepot coffin cofounder cohort colander collage collar collarbone colleague
collection collective collector college collie collision colon colonel colonist colonnade colony
coloring colt column columnist combatant comeback comedian comedy comet comforter comic comma
commandant commander commando commentary commercial commitment committee commodity commoner
commotion commune communion communist community commuter companion company comparison compass
compatriot compendium competence competitor compiler complaint completion complex complexion
complexity component composer composite compressor compulsion computer comrade concept conception
concert concerto concession concierge conclusion concoction concourse concussion condiment
condition condo condolence condor conductor conduit cone confection conference confession confessor
confidant conformist confusion congress conifer conjecture conjurer connection connector conqueror
conquest conscience consonant consort conspiracy constable constant constraint consul consulate
consultant consumer container contender content contention contest contestant context continent
contingent contour contractor controller convent convention conversion converter conveyor
conviction convoy convulsion cookbook cooker cookie cooler copier copycat copywriter coral cord
cordon core cork corkscrew cormorant cornea cornfield cornflake cornflower coronation coroner
corporal corpse correction corridor corruption corset cosmetic cosmonaut costume cot cottage couch
council councilor counselor countdown countess country county coupon courier course courtesy
courthouse courtroom courtship courtyard cousin cove covenant covering coverlet cow coward cowboy
cowgirl coworker coyote crab crackdown cracker crackpot crag cranberry crane crankshaft cranny
crate crater craving crayon creation creator creature creditor creek creeper crescendo crescent
crevasse crevice crew crewmate cricket cricketer crime criminal critic criticism crocodile
croissant crook crossbar crossbeam crossbow crossbreed crossing crossover crossroad crosswalk
crossword crouton crow crowbar crucible crucifix cruiser crumb crumpet crusader crust crustacean
crutch crystal cub cube cubicle cuckoo cucumber cue cuff cuisine culprit cult cup cupboard cupcake
cupful curator curfew curiosity currant currency current curriculum curry cursor curtain custodian
custom customer cutback cutlet cutout cutter cutthroat cyclist cyclone cygnet cylinder cymbal cynic
cypress dad daffodil dagger dairy daisy dale dame dancer dandelion danger daredevil darling
dashboard database daughter day daydreamer deacon deadline dealer dealership dean death deathbed
deathtrap debacle debater debt debtor debut debutante decade decanter deception decibel decimal
decision deck decoder decoration decorator decoy dedication deduction deed defection defector
defendant defender defense deficiency deficit definition deflection deformity defroster degree
deity delegation deletion delicacy delinquent delivery delta delusion demo democrat demolition
demon den denial density dentist denture deodorant department departure dependency dependent
depiction deployment depositor depot depression depth deputy derby derivation derivative descendant
descent deserter designer desk desktop despot dessert destiny detachment detective detector
detention detergent deterrent detonation detonator detractor developer deviation device devil
devotee diabetic diagnostic diagonal diagram dialect dialog dialogue diameter diamond diaper
diaphragm diary dictation dictator dictionary dietitian difference difficulty dignitary digression
dilemma dime dimension dimmer diner dinghy dinner dinosaur diploma diplomat dipstick direction
directive director directory disability disaster disc disciple disclaimer disclosure disco
discomfort discord discourse discussion disease dish dishcloth dishwasher disk dismissal disparity
dispatcher dispenser disposal disruption dissection dissenter dissident distillery distortion
district ditch diver diversion dividend divider divinity division divorcee dockyard doctorate
doctrine doe doghouse doll dollar dolphin domain dome dominion donation donkey donor door doorbell
doorframe doorknob doormat doorstep doorway dormer dormitory dosage dose doughnut dove downfall
downpour downside downturn dozen dragon dragonfly drainpipe drake drama dramatist drawback
drawbridge drawer drawing drawstring dreadlock dreamer dresser dressing dressmaker drifter drinker
driver driveway drone droplet dropout dropper drought drug drugstore drumbeat drummer drumstick
dryer duchess duckling duct duel duelist duet dugout duke dumbbell dummy dumpling dumpster dune
dungeon duplex duration dustpan duty duvet dwelling dynamo dynasty eagle ear earache eardrum earl
earlobe earmuff earner earphone earplug earring earthling earthquake earthworm earwig easel eater
eatery eccentric ecologist economist economy ecosystem eddy edge edict edifice edition editor
editorial educator eel effort egg egghead eggplant eggshell ego egotist egret elder election
electorate electrode electron elegy element elephant elevation elevator elitist elixir elk ellipse
elm elopement embankment embassy ember embezzler emblem embryo emerald emergency emigrant emigre
emissary emission emotion emperor empire employee employer emporium empress emu emulator emulsion
enactment enchanter enclave enclosure encoder encore endearment endgame ending endive endowment
endpoint enemy energy enforcer engagement engine engraver engraving enhancer enigma enjoyment
enquiry enrollment ensemble enterprise enthusiast enticement entity entourage entrant entree entry
envelope envoy enzyme epic epicenter epidemic epigram epilogue episode epitaph equalizer equation
equator equinox equivalent era eraser ermine errand error eruption escalation escalator escapade
escapee espresso essay essayist essence essential estate estuary ethic eulogy euphemism euro
evacuation evacuee evaluation evangelist evasion evening event evergreen eviction evildoer ewe exam
examiner example excavation excavator exception excerpt excess excise excitement exclusion
excursion execution executive exemption exertion exhibition exhibitor existence expanse expansion
expatriate expectancy expedition expense expert expiration expletive explorer explosion explosive
exponent exporter exposition exposure expression expressway expulsion extension extent exterior
extinction extra extraction extractor extremist extremity extrovert eyeball eyebrow eyedropper
eyeglass eyelash eyelid eyepiece eyesore eyewitness fable fabric facade facelift facility facsimile
fact faction factory faculty fad failure fairground fairway fairy fairytale falcon falconer fallacy
fallback falsehood family famine fanatic fanfare fang fantasy fare farewell farmer farmhand
farmhouse farmyard fascist fastener fatality fate faucet favorite fawn feat feather federation fee
feeder feeling fellow fellowship felony female feminist fender fern ferret ferry ferryboat
fertilizer festival festivity fever fiance fiancee fiber fiend fig fighter figment figurehead
figurine filament filename fillet filling filmmaker fin final finale finalist financier finch
finder finding fingernail fingertip finisher fir firearm fireball firebrand firefly firehouse
fireplace fireside firewall firework fishbowl fishery fishhook fishnet fissure fist fistful fitting
fixation fixture fjord flagpole flagship flamingo flannel flashback flashcard flashlight flask
flatbread flavoring flea fledgling fleet flight flipper floodgate floodlight floorboard flophouse
florist flotilla flowerbed flowerpot flute flyer flywheel foal foe folder folk follower folly font
food foodstuff football footbridge foothill foothold footlight footnote footpath footprint footrest
footstep footstool forearm forecaster forefather forefinger foreground forehead foreigner
forerunner forest forester foreword forger forgery forklift formality formation formula fort
fortnight fortress fortune forum fossil foundation foundry fountain fowl fox foxglove foxhole
fraction fragrance framework fraternity fraud freedom freeloader freeway freezer freighter frenzy
frequency freshener fridge friend friendship frigate fright frill frog frond front frontier fruit
fryer fudge fugitive fundraiser funeral fur furlong furnace furor fuselage fusion future gadfly
gadget gait gala galaxy gale gallery galley gallon gambler game gamekeeper gamer gander gang
gangplank gangster gangway gap garage gardener gardenia gargoyle garland garment garnet garrison
gas gasbag gasket gate gatehouse gatekeeper gateway gathering gazebo gazelle gazette gazetteer
gearbox gecko geek gem gemstone gender gene genealogy general generation generator geneticist genie
genius genre gent geode geographer geologist geranium gerbil germ getaway geyser gherkin ghetto
ghost ghoul giant gill gimmick gingersnap giraffe girder girl girlfriend giveaway glacier glade
gladiator gland glass glen glider globe glory glossary glove glowworm gnat gnome goal goalie
goalkeeper goalpost goat goblet goblin god goddess godfather godmother godparent godson goldfinch
goldsmith golfer gondola gong goodbye gooseberry gorilla gospel governess government governor gown
grader gradient graduation grain gram granary grandma grandpa grandson granny grape grapefruit
grapevine graphic grass grassland grater gratuity grave gravestone graveyard greenhouse greeting
grenade greyhound grid griddle grievance grinder grizzly grocer grocery groundhog grouping grove
grower grub guardian guardrail guerrilla guest guesthouse guidebook guideline guild guillotine
guitar guitarist gulf gull gully gum gumdrop gun gunboat gunfight gunner gunshot gunsmith guru
gutter guy gym gymnasium gymnast gyration gyroscope habit habitat hacker hacksaw hailstone
hailstorm hair hairbrush haircut hairdryer hairline hairnet hairpin hairstyle halfback hall
hallmark hallway halo halyard ham hamburger hamlet hammock hamster hamstring handbag handbook
handbrake handcart handful handgun handicraft handlebar handler handout handrail handset handshake
handspring handstand hangar hanger hangover hardback hardship hardwood hare harmonica harmony harp
harpist harvester hat hatchback hatchery hatchet hatchling haven hawk hayloft haystack hazel
hazelnut headache headband headboard headcount headdress header heading headlamp headland headlight
headmaster headphone headrest headset headstone headwind healer hearing hearse heart heartache
heartbeat heartbreak hearth heartland heater heath heatwave heaven heckler hedgehog hedgerow heel
height heir heiress heirloom helicopter helmet helper helping hemisphere hemline hen henhouse herb
herbicide herbivore heresy heretic hermit heroine heron herring hesitation hexagon hideaway hideout
hierarchy hieroglyph highchair highland highway hijacker hiker hill hillside hilltop hindrance hip
hippo historian history hitchhiker hive hoarder hoax hobby hog holder hole holiday hologram home
homebody homecoming homeland homemaker homeowner homepage homeroom homestead hometown homicide
honeybee honeycomb hoodlum hooligan hoop horizon horn hornet horoscope horror horse horsefly
horseshoe hospice hospital hostage hostel hostess hostility hotbed hotdog hotel hotline hotspot
hour hourglass houseboat housefly houseguest household housemaid houseplant hub hubcap hue hull
human humanist humanity humidifier humorist hunchback hundred hundredth hunter hurricane husband
husk hustler hut hyacinth hybrid hydrant hyena hymn hyperlink hyphen hypnotist hypocrisy hypocrite
hypotenuse iceberg icebox icebreaker icecap icicle icon idea ideal idealist identifier identity
ideology idiom idler idol idyll igloo iguana illness illusion image imitation imitator immersion
immigrant immortal immunity imp impairment impediment imperative importer imposition imposter
impostor impression impulse impurity inaccuracy inbox incentive incident incision incisor
incitement inclusion income incubator incursion indication indicator indictment indignity
individual inducement induction indulgence industry inequality infant infection inference inferno
infirmary infirmity inflection influencer informant informer infraction infusion ingot ingrate
inhabitant inhaler inhibition inhibitor initiation initiative injection injunction injury injustice
inkling inkwell inlet inmate inn inning innkeeper innovation innovator inpatient input inquest
inquiry inquisitor insect insertion insider insight insolvency insomniac inspection inspector
installer instance instant instigator instinct instructor instrument insulator insurer insurgent
intake integer intellect intention interior interloper interlude intern internship interval
intestine intricacy introvert intruder intrusion intuition invader invalid invasion invention
inventor inversion investment investor invitation invocation ion iris irony irritant irritation
island islander isle islet isotope isthmus italic item iteration jackal jacket jackhammer jackpot
jackrabbit jade jaguar jailbreak jailer jailhouse jamboree janitor jar javelin jaw jawbone jay jeep
jelly jellybean jersey jester jetliner jetty jewel jeweler jigsaw job jockey jogger joint joker
jokester journal journalist joy joystick jubilee judgment jug juggernaut juggler juice jukebox
jumper jumpsuit junction juncture jungle junior juniper junkyard juror jury justice juvenile
kangaroo kebab keeper keepsake keg kennel kernel kestrel kettle keyboard keyhole keynote keypad
keyring keystone keystroke keyword kickback kickoff kidnapper kidney killer kiln kilo kilobyte
kilogram kilometer kilowatt kilt kimono kindness king kingdom kingfisher kiosk kit kitchen kite
kitten kiwi knapsack knee knickknack knight knob knockout knoll koala lab laboratory laborer
labyrinth laceration lad ladder lady ladybug lagoon lair lake lamb lamp lamppost lampshade lance
landfill landing landlady landlord landmark landmass landowner landslide lane language lantern
lapdog lapel laptop larch larder lark laser lasso latchkey latecomer lathe latitude lattice
launcher launchpad laundromat laurel lavatory law lawbreaker lawgiver lawmaker lawn lawnmower
lawsuit lawyer laxative layoff layout layover leader leaflet league learner lecturer ledge ledger
leech leek leftover leg legacy legend legion legislator legume lemming lemon lemur lender length
lens lentil leopard leotard leprechaun lesion lesson letterbox letterhead lettuce lexicon liability
liaison liar liberal liberator liberty librarian library licensee lichen lid lieutenant lifeboat
lifeguard lifeline lifesaver lifespan lifestyle lifetime lifter ligament lightbulb lighter
lighthouse likelihood likeness lilac lily limb lime limerick limitation limousine limpet lineage
linebacker linen liner lineup linguist lining linkage lion lioness lip lipstick liqueur liquid
liquidator liquor listener listing liter livelihood liver lizard llama loafer lobbyist lobe lobster
locale locality location locker locket locksmith locomotive locust lodestar lodger lodging loft
logarithm logbook login logo lollipop loner longbow longing longitude lookalike lookout loophole
looter lord lorry loser loss lot lotion lottery lotus loudmouth lovebird lover lowland loyalist
loyalty lozenge lubricant lullaby lumberjack lumberyard luminary lunatic lunchbox luncheon
lunchtime lung lute luxury lynx lyre lyric lyricist macaroon machete machine machinist mackerel
madhouse magazine maggot magician magistrate magnate magnet magnifier magnitude magnolia magpie
maid maiden mailbox mainframe mainsail mainstay maintainer major majority makeover maker malady
male mall mallard mallet mammal mammoth manager manatee mandarin mandolin mane mangrove manhole
maniac manifesto mannequin manner mannerism manor mansion mantle manual manuscript maple marathon
marauder marble mare margin marigold marina marinade mariner marionette marker marketer marking
markup marquee marriage marsh marsupial martyr mascot mass mast masthead mat matchbook matchbox
matchmaker matchstick material matinee mattress maverick mayfly mayor maze meadow meal mealtime
meaning meatball mechanic mechanism medal medalist medallion mediator medic medication medicine
meditation medley meerkat meeting megabyte megaphone melodrama melody melon meltdown member
membership membrane memento memo memoir memorial memory menagerie mentality menu mercenary merchant
mercy merger meridian meringue mermaid messenger metabolism metal metaphor meteor meteorite meter
method metric metronome metropolis microbe microchip microcosm microphone microscope microwave
midfielder midge midpoint midsection midterm migraine migrant migration mile milestone militant
militia milkshake millennium miller milligram milliliter millimeter million millipede millstone
minaret mindset minefield miner mineral miniature minibus minion ministry minivan minnow minor
minority minstrel minute miracle mirage misdeed miser misery misfit misfortune misgiving mishap
misnomer missile mission missionary misstep mist mistress mite mitten mixer mixture moat mobile
moccasin mode modem moderator modifier modulation modulator module mogul molar mole molecule
molehill mollusk moment monarchy monastery mongoose mongrel monk monkey monogram monolith monologue
monopoly monorail monsoon monster month monument mood moon moonbeam moral morning morsel mortal
mortician mortuary mosaic mosque moss motel moth motif motivation motive motorbike motorboat
motorcade motorcycle motorist motorway mound mountain mourner mousetrap mouthful mouthpiece
movement mover movie mower mudslide muffin muffler mugger mulberry mule multiple multiplier
multitude mummy mural murderer muscle museum musical musician musket musketeer muskrat mussel
mustache mustang mutant mutation mutilation mutineer mutiny mystery mystic myth mythology nameplate
namesake nanny nanosecond napkin narcotic narration narrative narrator nation native naturalist
nature navigator navy naysayer neck necklace neckline necktie nectarine needle negation negative
negotiator nephew nerve net neuron neutron newborn newcomer newlywed newscast newscaster newsletter
newspaper newsroom newsstand newt niche nickel niece night nightcap nightclub nightgown nightlight
nightmare nightshirt nightstand nitrate node noise nomad nomination nominee nonentity nonprofit
noodle nook norm nosebleed nostril notability notary notation notebook notepad notion noun novel
novelist novelty novice nozzle nuance nugget nuisance numeral numerator nun nursemaid nursery nut
nutcracker nutrient nutshell nymph oak oar oat oath obelisk obituary objection objective obligation
oboe observance observer obsession obstacle occupant occupation occurrence ocean octagon octave
octopus oddball oddity ode odometer odor odyssey offender offense offering office officer official
offshoot ogre oilfield oilskin ointment oligarchy olive omelet omelette omen omission omnivore
onion onlooker onslaught opal opener opening opera operation operative operator opinion opponent
opposite oppressor optician optimist option oracle orange orangutan orator orb orca orchard
orchestra orchid ordeal ordinal ordinance ordination ore organ organism organist organizer origin
original oriole ornament orphanage osprey ostrich otter ounce outbreak outburst outcast outcome
outcrop outcry outfield outfitter outgrowth outhouse outing outlay outlet outlier outlook
outpatient outpost outpouring output outrigger outsider oval ovation oven overcoat overdraft
overlord overpass overseer oversight overtone overture overview owl owlet owner oxide oyster
pacemaker pacifier pacifist packet pact paddock pageant pagoda pail painkiller paintbrush painter
painting pairing pal palace palate palette pallbearer pallet palm pamphlet pan pancake panda
pandemic pane panel panelist panorama pansy panther pantomime pantry papaya paper paperback
paperboy paperclip parable paradox paragraph parakeet paramedic parameter parapet parasite parasol
parcel parchment parish parliament parlor parsnip participle particle partisan partridge party
passage passageway passbook passenger passion passport password pastel pastime pastor pastry
pasture path pathogen pathway patient patio patisserie patriot patron pauper pavement pavilion paw
pawnbroker pawnshop paycheck payday payload payment payoff payout payroll pea peacemaker peach
peacock peanut pear pearl peasant pebble pecan peddler pedestal pedestrian pedicure pedigree
peephole pelican pellet penalty pencil pendant pendulum penguin peninsula penitent pennant penny
pension pensioner pentagon penthouse peony peppercorn peppermint percent percentage perception
perennial performer perfumer peril perimeter period periodical periphery periscope periwinkle
permission persecutor persimmon person pessimist pest pesticide petal petticoat petunia phantom
pharaoh pharmacist pharmacy pheasant philosophy phobia phonograph photo photon physician physicist
physique pianist piano piccolo pickax pickpocket pickup picnic pie pier pigeon piglet pigment
pigtail pike pilgrim pilgrimage pill pillar pillow pillowcase pimple pinball pincer pincushion
pineapple pinecone pinhole pinnacle pinprick pinstripe pint pinwheel pipeline piranha pistachio
pistol piston pitcher pitchfork pitfall pixel pizza placard placebo placement plain plaintiff plane
planet plank planner plantain plantation planter plaque plastic plate plateau platform platitude
platoon platter platypus player playground playhouse playlist playmate playoff playpen playroom
plaything playwright plaza plea pleasantry pleasure plotter plum plumber plural poacher pocketbook
pod podcast podium poem poet pointer pole policy politician pollinator pollster pollutant polluter
polygon polymer poncho pond pontoon pony poodle poorhouse poplar poppy population porch porcupine
porpoise port portal porter portfolio porthole portrait positive possession postcard poster
postmaster postscript potential potholder pothole potion potluck potter pouch powerhouse pragmatist
prairie prank prankster prawn prayer preacher preamble precaution precedent precinct precipice
precursor predator predicate prediction predictor prefect preference pregnancy prelude premier
premise premium preschool presenter preserver presidency president pretender pretense pretext
pretzel priest priestess primary primate primer primitive primrose prince princess principal
principle printer printmaker printout priority prism prison prisoner privation probation problem
procedure procession processor prodigy producer product production profanity profession professor
profiteer progenitor programmer projectile projection projector prologue promoter promotion prong
pronoun proof propeller property prophecy prophet proponent proportion proposal proprietor
prosecutor prospector prospectus protector protege protein protester protocol proton prototype
protractor proverb provider province prowler proxy pseudonym psychic pub publicist publisher
pudding puddle pulley pullover pulpit puma pumpkin punchline pundit punishment pup pupil puppet
puppeteer puppy purchaser purifier purist puritan purpose pursuer pursuit purveyor pushcart
pushover pylon pyramid python quadrant quadruped quagmire quail qualifier quality qualm quandary
quantity quart quartet quay queen quest questioner quiche quickstep quill quintet quirk quitter
quorum quota quotation quotient rabbit raccoon racecourse racehorse racer racetrack racist rack
racket racketeer racquet radar radiator radical radish raft rafter rag ragamuffin raider railing
railroad railway rainbow raincloud raincoat raindrop rainforest rainstorm raisin rambler ramp
rampart ranch rancher ranger ranking rapid rapture rarity rascal rat rating ratio rationale raven
ravine ravioli ray razor reaction reactor reader reading readout realist reality realm rebate
rebellion rebirth rebuttal receipt receiver receptacle reception receptor recess recession recipe
recipient recital recitation recliner recluse recorder recording recovery recreation recruiter
rectangle rectory recycler redcoat redemption redhead reduction redundancy redwood reed reef
referendum referral refinement refinery reflection reflector reflex reformer refresher refuge
refugee refusal regatta regime regiment region registrar registry regression regulation regulator
rehearsal rejection relation relative relegation relic reliever religion relocation remainder
reminder remittance remnant removal remover rendering rendition renegade renewal renovation rental
renter repayment repeater repellent repertoire repetition replica reporter repository reprieve
reprisal reptile republic republican reputation rescuer researcher resentment reservist reservoir
residence resident residue resin resistor resolution resonance resource respirator respondent
response restaurant restorer restraint restroom resumption retailer retainer retina retiree
retirement retraction retriever reunion revelation reveler revenue reversal reviewer revision
revival revivalist revocation revolution revolver rhapsody rhinestone rhino rhinoceros rhythm rib
ribbon ribcage rider ridge rift rim rind ringleader ringlet ringmaster ringtone rink rioter ripoff
rite ritual rivalry river riverbank riverbed riverboat rivulet road roadblock roadhouse roadrunner
roadside roadster roadway robber robbery robe robin robot rod rodent rodeo rogue role roller
romance roof rooftop rook rookie room roommate rooster rosary rose rosebud rosette roster rotation
rotor roughneck roundabout roundup router routine rowboat royalty rubber ruby rucksack rudder
ruffian rug ruler ruling runaway rundown rune rung runner runoff runway saboteur sachet sack
sacrament saddlebag safari saga sage sailboat sailor saint salad salamander salary sale salon
salutation sampler sanctuary sandal sandbag sandbank sandbar sandbox sandcastle sandpiper sandstorm
sapling sapphire sardine sash satchel satellite satire satirist sauce saucepan saucer sauna sausage
savage savanna saving savior sawhorse sawmill saxophone saying scaffold scallop scalpel scandal
scanner scapegoat scarab scarecrow scavenger scenario scene scepter scholar schoolbook schoolboy
schoolgirl schoolmate schoolroom schoolyard schooner science scientist scone scooter scope
scoreboard scorecard scorer scorpion scoundrel scrapbook scraper screening screenplay screenshot
scribe scrimmage scripture sculptor sea seabed seabird seafarer seagull seahorse seam seamstress
seaplane seaport seascape seashell seashore season seasoning seatbelt second secret secretary sect
sector sedan sedative sedge sediment seedling seeker seer seizure selection selector seller sellout
semester semicircle semicolon semifinal seminar seminary senate senator sender senior sensation
sensor sentiment sentinel sentry separator sequel sequin serf sergeant serial sermon serpent
servant server serving session setback settee setting settlement settler setup sewer shack shaft
shaker shakeup shallot shamrock shanty shard shark sharpener shawl shearer sheepdog sheepskin sheet
sherbet sheriff shilling shin shingle shipmate shipment shipyard shirt shoal shockwave shoe shoebox
shoehorn shoelace shoemaker shoestring shooter shopfront shopkeeper shoplifter shopper shore
shoreline shortage shortcut shortfall shortstop shot shotgun showboat showdown showpiece showroom
shredder shrew shrimp shrine shrub shutdown sibling sickbed sickle sickness sideboard sideburn
sidecar sidekick sideshow sidewalk siege sieve sighting sightseer signatory signature signpost
silencer silhouette silk silkworm sill similarity simile simpleton simulation simulator sinew
singer singleton sinkhole sinner sinus sir siren sister sitcom site sitter situation skateboard
skater skeleton skeptic sketchbook skier skill skillet skinflint skipper skirmish skull skullcap
skunk sky skydiver skylark skylight skyline skyscraper slab slacker slate sled sledge sleeper
sleepover sleeve sleigh sleuth slider slingshot slipknot slipper sliver slogan sloth slowdown
slugger smartphone smartwatch smokehouse smoker smokestack smoothie smuggler snail snake snakebite
snapdragon snapshot sneaker sniper snippet snout snowblower snowboard snowdrift snowdrop snowfall
snowflake snowmobile snowplow snowshoe snowstorm soap soapbox socialist socialite society sock
socket soda sofa softball softener soldier sole solicitor solo soloist solstice solution solvent
sombrero son song songbird songbook songster songwriter sonnet soothsayer sophomore soprano
sorcerer sorceress sorrow soul soundtrack soup souvenir sovereign soybean spaceship spacesuit spade
spaniel sparkler sparrow spatula speaker specialist specialty specimen speck spectacle spectator
specter speculator speech speedboat speedster speedway speller spelling spender sphere spider
spillage spillway spindle spine spinner spinoff spire spirit spitfire spoiler spool spoonful spore
spouse spree sprig sprinkler sprinter sprocket spruce squad squadron squall squatter squid squire
squirrel stabilizer stable stadium stag stagecoach stagehand stair staircase stairway stairwell
stakeout stalactite stalagmite stalemate stallion stance standard standoff standout standpoint
standstill stanza stapler starling starship starter startup statement statistic statue statuette
statute steak steakhouse steamboat steamer steamship steed steeple stepdad stepfather stepladder
stepmom stepmother steppe stepsister stepson stereo steward stewardess sticker stickler stigma
stiletto stilt stimulant stinger stingray stinker stint stipend stirrup stoat stockade stocking
stockroom stockyard stonemason stool stoplight stopover stoppage stopper storefront storehouse
storeroom stork story storyboard storybook storyline stove stovetop stowaway straggler strainer
strait stranger strategist strategy straw streamer street streetcar strength stretcher striker
string stripe stroller strongbox stronghold stub stud student studio stump stylist subgroup
subheading submarine submission subplot subroutine subscriber subscript subsection subset
subsidiary subsidy substance subsystem subtext subtlety subtotal suburb subway success succession
successor succulent suckling suffix suffragist sugar suggestion suitcase suite suitor sultan
summary summation summer summit sunbather sunbeam sunbed sundae sundial sundress sunflower sunrise
sunroof sunscreen sunset sunspot supergiant superior supernova superpower superstar supervisor
supper supplier supporter surcharge surfboard surfer surgeon surgery surname surplus surrogate
surveyor survivor suspender suspension suspicion swan sweater sweatshirt sweeper sweetener
sweetheart swimmer swimsuit swindler switchback sword sycamore syllable syllabus symbol sympathy
symphony symposium symptom synagogue syndrome synonym syringe syrup system tab table tablecloth
tablespoon tablet tabletop tabloid taboo taco tactic tactician tadpole tagline tail taillight
tailpipe tailspin tailwind takeaway takeoff takeover tale talent talisman talker talon tambourine
tangent tangerine tank tanker tantrum tapestry tarantula tariff tarpaulin tart tartan task
taskmaster tassel tavern taxi taxicab taxpayer tea teacher teaching teacup teahouse teakettle
teammate teapot teardrop tearoom teaser teaspoon technician technique teddy tee teen teenager
telecast telegram telescope teller tempest template temple tempo temptation tenancy tenant tendency
tendon tendril tenement tenet tenor tension tent tentacle tenth tepee terminal terminator termite
tern terrace terrain terrapin terrarium terrier territory terror terrorist testament tester
textbook textile theater theatre theft theorem theorist theory therapist therapy thermos thermostat
thicket thigh thimble thing thinker third thistle thong thorn thought thousand thousandth threat
threesome threshold thriller throat throne throwback thrush thug thumbnail thumbtack tiara tidbit
tide tier tiger tightrope timber timekeeper timeline timeout timepiece timer timescale timeshare
timestamp timetable timing tinderbox tissue toad toadstool toaster toboggan toddler toe toenail
toffee toga toilet toiletry token tolerance toll tollbooth tollgate tomb tomboy tombstone tome
tomorrow ton tongue tonic tool toolbar toolbox toolkit toolshed toothache toothbrush toothpick
topcoat topic topping tormentor torrent torso tortilla tortoise torturer toucan touchdown
touchstone tourist tournament tourniquet towel town townhouse township towpath toxin tracker
tracksuit tractor trademark trader tradition tragedy trailer trailhead trainee trainer trait
traitor trajectory tram trampoline trance transcript transistor transition translator trapdoor
trapeze trapezoid trapper trauma traveler travesty trawler tray treadmill treasurer treasury
treatise treatment treaty tree treehouse treetop trellis tremor trench trespasser trial triangle
triathlon tribe tribunal tributary tribute trickster tricycle trident trillion trilogy trimester
trimming trinket trio triplet tripod tripwire troll trolley trombone trooper trophy troubadour
trough troupe trowel truant truce truck trucker truckload truffle trumpeter trunk trustee truth
tsar tsunami tub tuba tube tuft tugboat tulip tumbler tumbleweed tumor tuner tunic turban turbine
turbojet turkey turnaround turncoat turnip turnoff turnout turnover turnpike turnstile turntable
turret turtle turtleneck tusk tutorial tuxedo twig twin twister tycoon typeface typhoon typist typo
tyranny tyrant tyre udder ukulele ulcer ultimatum umbrella uncle underarm underbelly undercoat
underdog underling underpass underside undertaker undertone underworld unicorn unicycle uniform
union unit universe university upbringing upheaval upland uprising upstart upsurge upswing upturn
urchin urn usage user username usurper utensil utility utterance vacancy vaccine vagabond vagrant
vale valentine valet validation valley valuable valuation valve vampire van vandal vane vanguard
vapor vaporizer variable variance variant variation variety vase vat vector vegan vegetable
vegetarian vehicle vein velocity vendetta vendor veneer ventilator ventricle venue veranda verb
verdict verse version vertebrate vessel vest vestibule vestige veteran viaduct vial vibration vicar
vicarage vice victim victor victory video viewer viewfinder viewpoint vigil vigilante vignette
villa village villager villain vine vineyard vintage viola violation violet violin violinist viper
virtue virtuoso virus visa viscount vision visionary visitation visitor visor vista vitamin
vocabulary vocalist vocation voicemail voiceover vole volleyball volt voltage volume voter voucher
vowel voyager vulture wafer wagon waist waistband waistcoat waistline waiter waitress waiver walker
walkout walkway wallaby wallet wallflower walnut walrus wand wanderer war warbler warden wardrobe
warehouse warhead warlord warmonger warning warpath warranty warren warrior warship wart warthog
washbasin washcloth washer washroom wasp wasteland watchdog watcher watchmaker watchtower watchword
waterbed watercolor waterfall waterfront waterhole waterline watermark watermelon watershed
waterspout waterway waveform wavelength way wayfarer weakling weakness weapon wearer weasel weaver
web webcam webpage website wedding weed week weekday weekend weeknight weevil weight weir welder
well westerner wetland wetsuit whale wheelchair wheelhouse whetstone whiff whim whiplash whirlpool
whirlwind whisker whistler whiteboard whitecap wholesaler wick widower width wig wildcard wildcat
wilderness wildfire wildflower willow windbreak windfall windmill window windowpane windowsill
windpipe windshield windstorm wine wineglass winery wingspan wingtip winner winter wiper wisecrack
wishbone wisp witch withdrawal wizard wolverine wombat wonderland wood woodblock woodcarver
woodchuck woodcut woodcutter woodland woodpecker woodpile woodshed woodwind woodworker wordsmith
workaholic workaround workbench workbook workday worker workforce workhorse workload workmate
workout workplace workroom worksheet workshop workspace world wormhole worshiper wrangler wrapper
wrapping wreath wrecker wren wrestler wrist wristband wristwatch writer writing wrongdoer
wrongdoing xylophone yacht yak yam yard yardstick yarn year yearbook yearling yearning yeti yew
yogurt yoke yolk youngster youth zealot zebra zenith zephyr zeppelin zero zillion zipper zither
zombie zone zoo zookeeper zoologist zucchini
