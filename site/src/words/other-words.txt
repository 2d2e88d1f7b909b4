aback abdominal abhorrent abide ablaze ablution abnormity aboard abolition aboriginal about above
abreast abroad absorbent absorption abstinence absurdity abundance academia acceptance accordance
accuracy acidic acidity acne acoustic acrimony acrobatic acrobatics across acrylic activation
activism adaptable adaptive addendum addictive adequacy adherence adhesion adjacent adjustable
admiration admissible admittance ado adobe adoration adrenaline adrift adulthood advice advisory
advocacy aerial aerobic aerobics aerospace aesthetics afar affluence affordable afield aflame
afloat afoot aforesaid afraid afresh aft after afterglow afterlife afterward afterwards again
against agate ageless aggression aghast agile agility agitation aglow ago agrarian aground ahead
ahoy airborne aircraft airflow airless airmail airspace airtight airwaves ajar akin alabaster alas
albatross albeit alchemy alcoholism alertness alfalfa algae algebra algebraic alienation alike
alive alkali alkaline all allegro allergic allowable almighty almost aloft alone along alongside
aloof aloud alpha alphabetic alpine already alright also although altogether altruism altruistic
aluminum alumni alumnus always amazement amber ambiance ambient ambivalent amethyst amid amidst
amiss ammonia ammunition amnesia amnesty among amongst amorphous amphibious analyses analysis
analytics anarchy anatomical anatomy ancestral ancestry anchorage ancient ancillary and anemia
anemic anesthesia anew angelic angular animosity anise anomalous anonymous another antagonism
antarctic antennae anterior antifreeze antihero antiheroes antiquated antisocial antithesis
antitrust any anybody anyhow anymore anyone anyplace anything anytime anyway anywhere apart
apathetic apathy apex apiece apolitical apologetic apparatus apparel appendices appendix applause
applesauce applicable aqua aquatic arable arcane archaic archery archival arctic ardor are argon
arid arise arisen arises arising arithmetic armour aromatic arose around arrears arrogance arsenic
arson arthritis artillery artistry arty ascendant ashamed ashen ashore aside askew asleep asparagus
asphalt aspirin assemblage assistance assorted astern asthma asthmatic astral astray astride
astrology astronomy asunder asymmetric asymmetry ate atheism athletics atomic atonement atop atrium
attainable attire auburn audio auditory austerity authorship autism autistic autocratic automation
automotive autonomy autumnal auxiliary available avarice aviation avoidable avoidance awake awakes
aware awareness awash away awe awed awesome awestruck awhile awoke awoken awry axis azure babysat
babysit babysits backgammon backhanded backspace backstage backward backwards backwoods bacon
bacteria bacterial bacterium badminton baggage baggy bald baldness ballast ballistic balmy bamboo
banter barbarism barbarous barbed barefoot barley baroque barracks barren basalt baseless basil
basis bass bear bearable bearded bearing bears beat beaten beating beats became because become
becomes becoming bedraggled bedridden bedrock bedside beef beefsteak been beeswax beetroot befall
befallen befell before beforehand began begin begins begun behalf beheld behind behold beholder
beholding beholds beige belated beloved below bend bending bends beneath bent beset besets
besetting beside besides bespoke best bestial bet beta bets better betterment betting between
beware beyond biannual biceps bid bidding bids biennial bifocals big bigger biggest bigotry
bilingual billiards binary bind binds bingo biology biosphere bipartisan birdseed birdsong bison
bite bites biting bitten bitterness blackness blasphemy bled bleed bleeding bleeds blew blindness
bliss bloated blond blonde blood bloodless bloodshed bloodshot bloody blow blowing blown blows
bluegrass bluish bluntness bodily bodywork bogus boldness bombastic bondage boneless bony bookish
bookshelf boredom born borne botany both bothersome bottomless bought bouncy bourgeois boyhood
boyish bracken brainless brainy bran brass bravado bravery bread break breakable breaking breakneck
breaks bream bred breeches breed breeding breeds brevity bribery brickwork bridal brightness
brilliance brimstone brine bring bringing brings brink brittle broadband broadcast broadcasts
broccoli broke broken bronze brotherly brought brownish brushwood brutality brutish bubbly
budgetary buffalo buggy build builds built bulk buoyancy buoyant burdensome burlap burly burnt
burst bursting bursts but buttermilk buttery buy buying buys bygone bygones cactus caddis caddisfly
caffeine calcium calculus calf calmness calves came can candlelit candor cannot canonical cans
capitalism captivity carbon carbonate carbonated cardboard cardiac carefree cargo caribou carnage
carp carpentry cashmere cast casting casts catch catches catching catchy catfish cattle caught
causal causality cautionary cavalry cavernous celery celestial cellophane cellular celluloid
cellulose censorship centigrade centre centres cerebral certainty cessation chaff chairman chairmen
chalky champagne changeable changeover chaos charcoal charisma chassis chastity chatty checkered
checkmate cheddar chemistry chess chic child childbirth childcare childless childlike children
chili china chivalry chloride chlorine chloroform choose chooses choosing choral chose chosen
chromatic chrome chrysalis cinnamon circular citrus civic civility clad clarity classical clay
clemency clergy clergyman clergymen clerical cleverness clientele climactic climatic climax cling
clinging clings clockwise clockwork closeness clueless clumsiness clung coastal cobalt cocoa cod
cognition cognitive coherence cohesion coldness coleslaw collateral collegiate collusion cologne
colonial colorless colour comatose combustion come comedic comes coming commerce communal communism
compassion competency compliance compliant composure compulsory concave conceit concentric
conceptual conducive conductive confetti confidence confident conformity congenital congestion
congruent consensus consequent consortium constancy contagion contagious contempt contented
contextual contiguous continuity continuum contraband contrite convection convergent convex
convoluted cookery coolant coolness copper cordless corduroy corn cornbread cornmeal cornstarch
coronary corporate corrective corrosion corrosive corrugated cortex cosmic cosmos cost costing
costly costs cotton could countable countless countryman countrymen courage courtly coverage
cowardice cowardly cowhide craftsman craftsmen cranium cranky crayfish craziness creativity
credence creep creeping creeps cremation crept cress crimson crises crisis criteria criterion
crockery crossfire crosswise cruelty crumbly crunchy crusty cubic cuddly culinary culpable
cumbersome curable curricula cursive cursory curvature custard custodial custody cut cutlery cuts
cutting cyan cyanide cyberspace cyclic cyclical cynicism daft daily dampness dandruff dank dapper
darkness data dauntless daybreak daylight daytime dead deadpan deaf deafness deal dealing dealings
deals dealt dearth deathly debatable debris decadence decadent deceased deceit decency deciduous
decor decorum decrepit deductible deer defective defensible deference defiance deficient definitive
deflation defunct delirious delirium deluxe demeanor demented dementia demise democracy demonic
denim dental dentistry dependence depletion depravity derelict derision derogatory descriptor
desolation despite despondent destined destitute detachable detectable detection detriment devotion
dew dewy dexterity dexterous diabetes diagnosis dialysis diction did didactic die died dies diesel
dietary difficult diffusion dig digestible digestion digestive digging digit digits dignity digs
diligence dilution diminutive dimmest din dinnertime diplomacy dire dirt disarray disbelief
discontent discovery discrete discretion diseased disheveled dishonesty dishwater disjointed
disloyalty disorderly disparate dispersal dispersion disposable disquiet disrepair dissimilar
dissonance dissonant distaste distraught disuse divergence divergent diversity divisible divisive
dizziness docile doctoral does dogma doing doldrums domestic dominance domination domino dominoes
done doomsday doorman dormant dormouse doubtless dough down downcast downhill downright downstairs
downstream downtime downtown downward downwards downwind drab drafty drainage drank drapery draw
drawn draws dreamland dreamlike dreamt drew driftwood drink drinking drinks drive driven drives
driving droopy drove drowsiness drudgery drunk drunken dryness dual due dug dullness duly dumb
dumbstruck dungarees duo duplicity durability durable duress during dusk dwarves dye dyed dyes
dying dynamic dynamics dynamite dyslexia dyslexic each eagerness earnings earshot earth earthbound
earthen earthly earthwork east eastbound easterly eastern eastward easygoing eat eaten eating eats
eaves ebb ebbed ebbing ebbs ebony echo echoed echoes echoing eclectic ecology economic economics
ecstasy edged edgeways edgewise edging edible editable education effeminate efficacy efficiency
egotism egotistic eight eighteen eighteenth eighth eightieth eighty either elastic elasticity
elation elderly eldest elective electoral electric elegance elemental elementary eleven eleventh
elf elfin eligible elite elliptical elongation eloquence else elsewhere elves emaciated embargo
embroidery embryonic emergence emergent emeritus emigration eminence emotive empathic empathy
emphasis employment emptiness emulation encryption endemic endurance enigmatic enmity enormity
enough enrichment enthusiasm entirety entrails entropy epilepsy episodic epitome epoch epochs
equality equatorial equestrian equine equipment equity ere ergo ergonomic erosion erosive errant
errata ersatz erstwhile erudite escapism escapist esoteric especially espionage estimation eternity
ethanol ether ethereal ethnic ethnicity ethos etiquette etymology euphoria euphoric eve ever
evermore every everybody everyday everyone everyplace everything everywhere evil evocative
evolution excellence except excitable executable exemplary exhaustion exotic expedient expendable
expertise expiry explicable extant extinct extortion extraneous exuberance exultant eye eyed
eyeliner eyes eyeshadow eyesight faceless facile faintness fairness fairyland faith faithless fall
fallen fallible falling fallout fallow falls fame familiar fantastic far faraway farcical farmland
farsighted farther farthest fascism fastidious fat fateful fatherhood fatherland fatherless
fatherly fatter fattest fatty faultless faulty fauna favoritism favour feasible feathery fed feed
feedback feeding feeds feel feels feet feisty feline fell felt feminine femininity feminism fennel
feral ferocity fertile fertility fervor festive feud feudal feudalism fiberglass fibrous fickle
fiction fidelity fidgety fieldwork fiery fifteen fifteenth fifth fiftieth fifty fight fighting
fights filth filthy filtration finality find finds finery finesse finicky finite firelight fireman
firemen firepower fireproof firewood firmness first firstborn firsthand firstly fisherman fishermen
fishy fitness fitter fittest five flair flaky flammable flashy flatness flattery flattest flax fled
flee fleeing flees flesh fleshy flew flies flightless flimsy fling flings flint floppy flora floral
flour flowery flown flu fluency fluid flung fluoride flux fly flying foliage folklore fondness
foolhardy foolproof foot footage footing footloose footwear footwork for forbade forbid forbidden
forbidding forbids fore forefront foregoing foregone foreign foreman foremen foremost forensic
forensics foresaw foresee foreseeing foreseen foresees foresight forestry foretell foretells
foretold forever forgave forget forgets forgetting forgivable forgive forgiven forgives forgiving
forgo forgot forgotten formative formless forsake forsaken forsakes forsaking forsook forth
forthwith fortieth fortitude forty fought foul four fourteen fourteenth fourth fractional fragile
fragility fragrant frailty frankness fraught freed freehand freelance frees freestyle freeze
freezes freezing freight freshman freshmen freshness freshwater friction friendless frigid frisky
frivolity frizzy from frontal frostbite frothy froze frozen frugality fruition fruity fullness
fully fun fungal fungi fungus furniture furry furthest fury fussy futile futility futuristic gaiety
gallantry gallows gangly garbage garlic gaseous gasoline gastric gaudy gaunt gauze gave geese
gelatin generality generic generosity genesis genetics genteel gentleman gentlemen gentleness
gentry genus geography geology geometric geometry geothermal geriatric gestation get gets getting
ghastly ghostly gigantic gilt ginger gingerly girlhood girlish gist give given gives giving glacial
glamour glassware glassy glee glittery gloom glucose gluten gluttony goes goggles going gold golden
goldfish golf gone good goodness goodnight goods goodwill gooey goofy goose goosebumps gorse got
gotten gourmet graffiti grainy grammar grandchild grandeur grandiose granite granola granular
graphite grassroots gratitude gravel gravity gravy greasy greatness greenery greenish grew grey
grief grime grimy grind grinding grinds grisly grit groggy grotto grouchy groundless groundwork
grow growing grown grows growth grubby grueling guesswork guidance guilt guiltless gumption gunfire
gunman gunmen gunpowder gusto gusty gymnastic gymnastics gypsum habitable habitation hackneyed had
haddock haggard hairless hairspray half halftime halfway halibut halves handheld handiwork handmade
handyman handymen hang hanging hangs hapless happiness harassment harbour hardcover hardness
hardware harmonic harshness has haste hatred have having havoc hay haze headfirst headlong headroom
headstrong headway health healthcare hear heard hears hearsay heartburn heartfelt heather heavenly
heaviness heedless held helium helix hellish hello helm helmsman hemlock hemp hence henceforth
henchman henchmen hepatitis her herbal herdsman here hereafter hereby hereditary heredity herein
hereof heritage hero heroes heroism hers herself hexagonal hibiscus hickory hid hidden hide hides
hiding hilly hilt him himself hind hindsight his historic hit hitherto hits hitting hockey hoe hold
holding holds holiness holly homage homeless homely homemade homesick homespun homeward homework
honesty honey honorary honour hoof hooves horseback horseman horsemen horseplay horsepower hotter
hottest hourly housewife housewives housework hovercraft how however humankind humanoid humdrum
humid humidity humility humorless hung hurt hurting hurts husky hydration hydraulic hydrogen
hygiene hyperbole hypnosis hypnotism hypotheses hypothesis hysteria hysterics iconic idealism
idiocy idiomatic idleness idly idyllic igneous ignition ignorance ill illiteracy illiterate
illusory imagery imaginable imaginary imaging imbalance immaterial immaturity immemorial immensity
immobile immodest immorality immovable immune immutable impassable impasse impatience impending
imperial imperious impervious impetus implacable importance impotent impromptu imprudent impudence
impunity impure inability inaction inactive inactivity inane inanimate inaugural inborn inbound
incapable incapacity incendiary inception incidence inclement inclusive incognito incoming
incubation incumbent indebted indecency indecision indeed indemnity indicative indices indigenous
indigo indolent indoor indoors inductive inedible ineligible inequity inert inertia inexact infamy
infancy infantile infantry inferior infernal infertile infighting infinity infirm inflatable
inflation influx infrared ingenuity ingrained ingredient ingress ingrown inhalation inhuman
injurious inky inlaid inland inlay innards inner innermost innocence innocuous innuendo inoperable
inorganic inroads insanity insecurity insensible inside insightful insignia insipid insistence
insolence insoluble insolvent insomnia instead insular insulation insulin insurance insurgency
intact intangible integral integrity intensity intensive interim internet interstate interwoven
intestinal intimacy into intolerant intonation intramural intro invasive inventive inventory
inwards iodine irate ire iridescent irksome ironclad ironware irregular irrigation isolation
itinerant itinerary its itself ivory ivy jagged jargon jasmine jasper jaundice jazz jealousy jeans
jellyfish jeopardy jerky jewelry jitters jittery journalism judgement judgmental judiciary judo
jugular jumbo jumpy junk kale kaput karaoke karate karma keenness keep keeping keeps kelp kept kerb
kerosene ketchup khaki kin kindliness kindred kinetic kinfolk kingly kinship kinsman kinsmen knack
kneel kneeling kneels knelt knew knife knighthood knitwear knives knobby knotty know knowledge
known knows labour lackluster lactose laden ladylike laid lain lamplight landfall landless
landlocked landward lanky lard largeness larva larvae larval laryngitis larynx lasagna lass lastly
latency lateness latent latex latter laughter laundry lava lavender lawless lax lay laying layman
laymen lays laziness lead leaden leadership leading leads leaf leafless leakage leanness leapfrog
leapt learnt least leather leathery leave leaves leaving led lee leeward leeway left leftmost
leftward legalistic legality legendary leggings legibility legitimacy legwork leisure leisurely
lemonade lend lending lends lengthways lengthwise leniency lent less lesser lest let letdown
lethargic lethargy lets letting leukemia levity lexical liable liberalism liberation lice licorice
lie lied lies life lifeblood lifelike lifelong liftoff lightness lightning likewise limelight
limestone lingerie linoleum lint lit literacy literary literate literature lithe litigation litre
little livable liveliness livestock livid loaf loam loathsome loaves locomotion logic logistic
logistics lone loneliness lonesome longevity longhand longtime looseness lopsided lordship lore
lose loses losing lost loudness lousy lovable loveless loveliness lowercase lowermost lowly
lucidity luck luckless luggage lukewarm lunacy lunar luster lustrous lye lying lymph macabre
macaroni machinery madcap madder maddest made madman madmen madness magenta magic magma magnesium
magnetic magnetism mahogany mailman mailmen mainland mainstream maize majesty make makes makeshift
makeup making malaria malevolent malformed malice malignancy malleable malt mammalian management
managerial mandatory mango manhood manic manifold mankind manliness manly manpower manure many
margarine marijuana marine marital maritime marketable marksman marksmen marmalade marrow marshland
marshy martial martyrdom marzipan mascara masculine masonry mastery matchless maternity math
matriarch matriarchs matrices matrimony matrix maturity maximal maximum may maybe mayhem mayonnaise
mead meanness means meant meantime meanwhile measles meat meatloaf meddlesome media median
mediation medieval mediocre mediocrity meditative medium meekness meet meets melancholy melodic
memoranda memorandum men menial meningitis menopause menthol mercantile mercurial mercury merriment
met metabolic metallic metallurgy metalwork metaphoric meteoric methane metre metro mettle mica
mice microbial midday middle middleman middlemen midfield midland midnight midst midsummer midway
midweek midwife midwinter midwives might mildew mileage military milky millennia millennial
millionth mimic mimicked mimicking mimicry mimics mincemeat mini minimalist minimum mink minus
minuscule mire mirth mischief misconduct miserly mishear misheard mislaid mislay mislead misleads
misled misread misreads misshapen misspent mistake mistakes mistaking mistletoe mistook mitigation
mobility mockery moderation modern modernism modernist modernity modesty modular moisture molasses
moldy molecular molten momentum monarch monarchs monastic money monochrome monogamy monolithic
monotone monotony monthly moonless moonlight moonlit moonshine moorland moose morale morality more
moreover morphine mortality mortar mosquito mosquitoes motherhood motherland motherly mottled motto
mottoes mouse mouthwash movable mozzarella much muck mud multimedia mundane municipal munitions
murderous muscular mushy music musk must mustard musty mutable mutinous mutton myriad myrtle myself
mysticism mystique naked nakedness nameless namely narcissism narrowness nasal nationwide nativity
nausea naval navel navigable navigation nearby nearness neatness nebula nebulous necessity nectar
needlework nefarious negativity neglectful negligence negotiable neighborly neither nemesis neon
nerdy nether netted netting neurology neurosis neurotic neutrality never newfound newness news
newsprint newsworthy next nicotine nifty nigh nightfall nightlife nightly nighttime nil nine
nineteen nineteenth ninetieth ninety ninth nitrogen nobility nobleman noblemen nobody nocturnal
noiseless nomadic none nonfiction nonsense nonstop nonviolent nonzero noon noonday nor normality
north northbound northeast northerly northern northerner northward northwards northwest nostalgia
nosy not noteworthy nothing notoriety now nowadays nowhere noxious nuclear nuclei nucleus null
numeric numerous nuptial nutmeg nutrition nutty nylon oasis oatmeal obedience obese obesity
oblivion oblong obscenity obscurity observable obsidian obsolete obstinacy obtainable obtrusive
oceanic ochre octagonal odds odious odorless off offbeat offhand offline offset offsets offsetting
offshore offside offspring offstage often okay okra olden olfactory omega omnibus omnipotent
omniscient omnivorous once oncoming one oneness onerous ones oneself ongoing online only onscreen
onset onshore onstage onto onward onwards onyx opacity opaque openness operable operatic opposition
oppression optic optics optimism optimum opulence opus oration oratory orbital orchestral orderly
ordnance oregano ornery orthodox orthodoxy orthopedic osmosis ostensible other others otherwise
ought our ours ourselves out outback outbid outboard outbound outdated outdid outdo outdoes
outdoing outdone outdoor outdoors outer outermost outgoing outgrew outgrow outgrowing outgrown
outgrows outlying outmoded outran outright outrun outrunning outruns outsell outselling outsells
outset outshine outshines outshining outshone outside outskirts outsold outwards over overall
overalls overate overbear overblown overboard overcame overcast overcome overcomes overcoming
overdid overdo overdoes overdoing overdone overdrawn overdrive overdue overeat overeating overeats
overgrown overgrowth overhang overhangs overhead overheads overhear overheard overhears overjoyed
overkill overlaid overland overlay overlays overly overnight overpaid overpay overran overridden
override overrides overriding overripe overrode overrun overruns oversaw overseas oversee
overseeing overseen oversees overshoot overshot oversize oversized oversleep overslept overspend
overspent overtake overtaken overtakes overtaking overthrew overthrow overthrown overthrows
overtime overtook overweight overwrite overwrites overwrote owlish ownership oxen oxidation oxygen
ozone pageantry paid paintwork pajamas palatable palatial paleness pallid palpable panic panicked
panicking panicky panics panoramic paperwork paprika papyrus paradise paraffin paralysis paramount
paranoia paranoid paranormal parasitic parched parentage parental parenthood parity parkland
parochial parsley partake partaken partakes partaking partiality partly partook passable passerby
passersby passionate past pasta pastoral patchwork patchy paternity pathetic pathology pathos
patience patriarch patriarchs patriotism patronage pay payable payback paying pays peace peacetime
pearly peat pebbly pedagogy pediatric pediatrics peerless pelvis penance pence penchant pending
penicillin penknife penknives penmanship penniless people pep pepperoni peppery per percentile
percussion perfection perhaps periodic perishable perjury perky permafrost permanence permeable
permissive peroxide perpetuity persona personnel persuasion pesky pessimism pestilence pesto petite
petrol petroleum pettiness pewter phenomena phenomenon phoenix phonetics phonics phony phosphate
phosphorus photogenic physics physiology picky picnicked picnicking piecemeal piety piggyback
pinkish piracy pith pivotal plagiarism plaid planetary plankton plasma platinum platonic playback
playtime plenary plenty plethora pliable pliers plumage plumbing plurality plus plush plutonium
plywood pneumatic pneumonia poetry poignancy polar polarity policeman policemen politeness politics
pollen pollution polo polyester pomp popcorn populace popularity populist populous porcelain pork
porous porridge portable posh positional positivity possessive postage postal posterior posterity
posthumous postman postmen postwar potassium potato potatoes potency pottery poultry poverty
powdery preachy precedence precision predatory preeminent preemptive pregnant prehistory prenatal
prepaid presence prestige prevalence prevention preventive prewar priceless pricey prickly pride
priesthood priestly primal primeval primordial princely printable prior privacy procedural prodigal
profane prognosis prominence prone propaganda propensity propriety propulsion prosaic prose
prosperity prosthetic protection prowess proximity prudence psyche psychiatry psychology psychosis
psychotic puberty public publicity publicly pudgy puffy pulp pumice pungent punitive puny pupa
pupae purgatory purity purple purplish pursuant pushy put putrid puts putting putty quadratic
quantum quarterly quartz quickness quicksand quietness quirky quit quite quits quiz quizzed quizzes
quizzing quotable rabid rabies racism radiance radiation radii radiology radium radius ragged
ragtime rainfall rainproof rainwater ramshackle ran rancid randomness rang rapidity rapport
raspberry raspy rather reachable read readable readership readiness reads realism realistic
realizable rearmost rearward reborn rebuild rebuilding rebuilds rebuilt recast receivable
recitative recourse rectitude recurrence recurrent recursion recyclable red redder reddest reddish
redeemable redid redness redo redoes redoing redone redraw redrawn redrew redundant reedy
refraction refundable regalia regardless regularity reindeer relativity relaxation relevance
reliance reliant relief religious remade remake remakes remaking remedial remiss remorse removable
rendezvous renewable renown renowned repaid repay repaying repays repentance repentant repertory
replete repression repressive reptilian repugnant repulsion repute requisite reran reread rereading
rereads rerun reruns resale resell reselling resells resend reset resets resetting residency
residual resilience resilient resistance resistant resold respite resultant resurgence resurgent
retake retaken retakes retaking retell retelling retells retention rethink rethinking rethinks
rethought reticence reticent retold retook retrieval retrograde retrospect reusable revelry
reverence reverie reversible reversion revulsion rewind rewinding rewinds rewound rewrite rewrites
rewriting rewritten rewrote rhetoric rheumatism rhubarb rice riches richness rickety rid ridden
ride ridership rides riding rife rightmost rights rightward rigidity rigor ring ringing rings
ringside ripeness rise risen rises rising riverside roadwork robotic robotics robustness rode roe
roguish roomy rosemary rosewood rotary rotten rotund roughness roulette roundness rubbery rubbish
rubble ruddy rudeness rudiments rugby rum run running runny runs rural rustic rye sabbatical sacred
sacrilege sadder saddest sadistic sadness safety saffron sagebrush said sainthood saintly sake
salami salesman salesmen saleswoman saleswomen salient saline salinity saliva salmon salsa
saltwater salvation same sameness sanctity sandalwood sandpaper sandstone sang sanitary sanitation
sanity sank sarcasm sassy sat satin saturation saucy sauerkraut savagery savory savvy saw sawdust
saws say says scanty scarcity scarf scarlet scarves scenery schematic scholarly schoolwork scissors
scrappy scratchy scrawny scruffy scruples scrutiny scum seaboard seafaring seafloor seafood seaman
seamen searchable seasick seaside seasoned seaward seawater seaweed seaworthy seclusion secondary
secondhand secondly secrecy secretive secular security sedation sedentary seduction see seedless
seedy seeing seek seeking seeks seemingly seen sees seismic seldom selective self sell selling
sells selves semantic semantics semblance semiannual send sending sends senile senility seniority
sensory sent sentient separable separation separatist sepia septic sequoia serenity series serrated
serum servitude sesame set sets seven seventeen seventh seventieth seventy several severance
severity sewage sewerage sewn shadowy shake shaken shakes shaking shale shall shallows sham
shambles shapeless shapely sharpness she sheaf sheath sheaves shed shedding sheds sheen sheep sheer
shelf shellfish sherry shipboard shipshape shire shod shone shook shoot shooting shoots shorn
shortbread shortcake shorthand shortness shorts should showman showmen shown shrank shrapnel shrill
shrilly shrink shrinking shrinks shrubbery shrunk shrunken shut shuts shutting shyness sickly
sidelong sideways silicon silt silver silverware silvery simplicity since sincerity sing sings
sinister sink sinking sinks sisterhood sisterly sit sits sitting six sixteen sixteenth sixth
sixtieth sixty sizable skepticism sketchy skilled skimpy skittish skyward slack slain slang
slapstick slated slavery slay sleazy sleep sleepiness sleeping sleeps sleet sleeveless slender
slept slid slide slides sliding slime slimmer slimmest sling slink slippery slit slowness sludge
slung slush slushy smallpox smelly smog smokeless smoothness snappy snobbery snobbish snowbound
snowman snowmen soapy sobriety soccer socialism societal sociology sodden sodium softness software
solar sold solemnity solidarity solidity solitary solitude soluble solvable solvency some somebody
someday somehow someone someplace something sometime sometimes somewhat somewhere sonar sonic soot
sorcery sordid sorry sought soulless soundness soundproof sourdough sourness south southbound
southeast southerly southern southerner southward southwards southwest soy spacecraft spaghetti
sparkly spat speak speaking speaks spearmint species spectra spectral spectrum sped speed speeding
speeds spellbound spend spending spends spent spidery spiky spilt spin spinach spindly spineless
spinning spins spiny spit spite splendor split splits splitting spoke spoken spokesman spokesmen
spongy spooky sportsman sportsmen sportswear sporty spotty sprang spread spreading spreads
sprightly spring springing springs springtime springy sprung spry spun squalid squalor squeaky
squeamish squishy stability staccato stagnant stagnation staid stainless stalwart stamina stand
standalone standby standing stands stank starboard starchy stardom stardust starfish starless
starlight starlit starry starvation stateless stately statesman statesmen statewide stationary
stationery stature status statutory stave steadiness steal stealing steals stealth steel steelworks
steely steepness stellar stench stepchild sterile sterility sterling stick stickiness sticking
sticks stiffness stillness stimuli stimulus sting stinging stings stink stinking stinks stinky
stodgy stoicism stole stolen stomach stomached stomachs stonefly stonework stood stopwatch storage
strapless strata stratum strawberry streaky streetwise stressful stretchy strewn stricken stride
strides striding strife strike strikes stringy striped strode strongman strove struck strung
stubble stubby stucco stuck stung stupidity stupor sturgeon sty stylus subatomic sublet subliminal
submersion subsidence subsoil subterfuge suburban suburbia subversion such suction suddenness suds
suede suffrage sugarcane sugary suicidal sulfur sulky sultry summertime sunburn sunburned sunburnt
sundown sundry sung sunglasses sunk sunken sunless sunlight sunlit sunshine sunstroke suntan super
superhero superhuman supersonic supple supremacy surly surreal surrealism survival sushi suspense
sustenance swam swampy swear swears sweatpants sweaty sweep sweeping sweeps sweepstake sweetness
sweets swept swiftness swim swimming swims swimwear swine swing swinging swings swollen swordfish
swordsman swore sworn swum swung symbiosis symbiotic symbolism symmetry symphonic synergy synopses
synopsis syntactic syntax synthesis syrupy systemic tabby tableware tacky tact tactile take taken
takes taking talented talkative tallow tandem tang tangential tango tangy tapioca tardiness tardy
tarmac tattered taught taut tawny taxable taxation taxidermy taxonomy teach teachable teaches teak
teal teamwork tear tearing tears teatime tech technology tectonic tedium teenage teenaged teeth
teething telemetry telepathy telephony telescopic television tell telling tells telltale temperance
temperate temporal ten tenacity tenderloin tenderness tenfold tennis tens tenure tepid terminus
terrorism tertiary testable testimony testy tetanus textual than thankless that the theatrics thee
their theirs them thematic themselves then thence theologian theology there thereafter thereby
therefore therein thereof thereupon thesaurus these theses thesis they thickness thief thieves
think thinking thinks thinner thinness thinnest thirdly thirteen thirteenth thirtieth thirty this
thorax those thou though threadbare three threefold threw thrice thrift throaty through throughout
throughput throw throwaway throwing thrown throws thrust thrusts thus thy thyme thyroid ticklish
tidal tidiness tidings tie tied ties tightness tights till timbre timeliness timely timidity tinder
tinfoil tinsel tiptoe tiptoed tiptoeing tiptoes tiredness titanic titanium tobacco today tofu
together told toleration tomato tomatoes tonal tongs tonight tonnage too took tooth toothless
toothpaste topaz topmost topography topology topsoil tore torn tornado tornadoes torpedo torpedoed
torpedoes torque torrid tortuous touchy toughness tourism toward towards townsfolk toxic toxicity
traceable traction tradesman tradesmen traffic transverse traumatic treachery treacle tread treads
treason treble treeless trendy triangular tribal tribesman tribesmen trickery triplicate trivia
triviality trod tropic tropical tropics trousers trout truancy truly tubular tuition tumult tuna
tundra tungsten turbulence turf turmoil turpentine turquoise tutelage tweed tweezers twelfth twelve
twentieth twenty twice twilight twine two twofold tying typecast typeset typewriter typhoid typhus
typography ubiquitous ugliness ulterior ultra ultrasonic ultrasound umber umpteen unabated unable
unabridged unaffected unafraid unaided unaltered unanimity unanswered unarmed unassuming unattached
unattended unaware unawares unbeaten unbecoming unbiased unborn unbound unbounded unbridled
unbroken uncaring uncertain unchanged unchanging uncharted unclaimed unclean unclear uncooked
uncounted uncouth uncut undamaged undated undaunted undecided undeclared undefeated undefined under
underage underbrush undercover undercut undercuts underdone underfed underfoot undergo undergoes
undergoing undergone underhand underlie underlies underlying underneath underpaid underpants
underpay underpays undersea undershirt undersized understand understood understudy undertake
undertaken undertakes undertook undertow underwater underway underwear underwent underwrite
undeserved undetected undeterred undid undiluted undivided undo undoes undoing undone undue unduly
undying unearned unearthly unease uneaten unedited uneducated unemployed unenviable unexplored
unfamiliar unfinished unfit unfocused unforeseen unfounded unfriendly unfrozen ungainly unguarded
unharmed unheard unheated unheeded unholy unhurt unimpeded uninformed uninjured uninspired
uninsured unintended uninvited uniqueness unisex unison unity unkempt unknown unlabeled unleaded
unless unlicensed unlike unlikely unlimited unlisted unlit unloved unmanned unmarked unmarried
unmatched unmodified unmoved unnamed unneeded unnoticed unobserved unoccupied unofficial unopened
unopposed unoriginal unorthodox unpaid unpainted unpaved unplanned unpolished unpopular unprepared
unprovoked unpunished unread unreadable unreal unrefined unrelated unreleased unreported unreserved
unresolved unrest unripe unrivaled unruffled unruly unsafe unsalted unsanitary unsavory unscathed
unseemly unseen unshaken unshaven unsightly unsigned unskilled unsold unsolved unsorted unsound
unspoiled unspoken unstable unstated unstuck unsuited unsung unsure untamed untapped untenable
untested untie untied until untimely unto untold untouched untrained untreated untried untroubled
untrue unusable unused unverified unwanted unwary unwashed unwelcome unwell unwieldy unwind
unwinding unwinds unworkable unworthy unwound unwritten unyielding upbeat upcoming upfront upheld
uphill uphold upholding upholds upholstery upkeep upmarket upon upper uppercase uppermost upright
upriver uproar upscale upset upsets upsetting upshot upside upstairs upstanding upstream uptake
uptight uptown upturned upwards upwind uranium urban urbane urgency usability usable usefulness
usury utmost utopia utopian vagueness validity valor vandalism vanilla vanity vascular vastness
vaudeville vegetation vehemence vehicular vellum velvet velvety venerable vengeance venison venom
veracity verbatim verdant verifiable vermilion vermin vernacular vernal versatile versus vertebra
vertebrae vertex vertices vertigo verve very veterinary veto vetoed vetoes vetoing via viability
vibrancy vicinity viewable vigilance vigor vile villainy vinegar vinyl violence viral viscosity
viscous visibility vitality vividness vocational voiceless volatile volatility volcanic volcano
volcanoes volition vortex vulgarity wake wakeful wakes waking walkable wan wanderlust ware wares
warfare wariness warlike warmth wartime was washable wastage watchman watchmen watercress waterfowl
waterless watertight waterworks watery waxy waylaid wayside wayward wealth weaponry wear wearable
weariness wearing wearisome wears weatherman weathermen weave weaves weaving webbed webbing wed wee
weedy weekly weep weeping weeps weightless weighty weirdness welfare wellness went wept were
werewolf werewolves west westbound westerly western westward westwards wet wetness wetter wettest
wharf wharves what whatever whatsoever wheat wheezy when whence whenever where whereas whereby
wherein whereupon wherever whether whey which whichever while whilst whiskey whiteness whitish whiz
whizzed whizzes whizzing who whoever whole wholeness wholesale wholly whom whose why wickedness
wicker widescreen widespread wife wiggly wildebeest wildlife wildness will willowy willpower wily
win wind windblown windchill winding windless windowless winds windswept windward wingless winning
winnings wins winsome wintertime wintry wireless wiry wisdom wispy wisteria wit witchcraft with
withdraw withdrawn withdraws withdrew withheld withhold withholds within without withstand
withstands withstood witless wits wives wizardry wizened wobbly woe woke woken wolf wolves woman
womanhood womanly women won wonderment wooded wooden woodsman woodwork woody wool woolen woolly
woozy wordplay wordy wore workable workings workman workmen worldly worldwide worn worrisome worse
worst worth worthiness worthwhile would wove woven wrath wreckage wring wringing wrings wrinkly
write writes written wrote wrought wrung yearly yeast yellow yellowish yes yesterday yesteryear yet
yoga yonder you your yours yourself yourselves yuletide yummy zany zeal zealotry zeroes zest zesty
zinc zodiac zoological zoology
