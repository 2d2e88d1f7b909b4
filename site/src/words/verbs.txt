abandon abate abbreviate abdicate abduct abolish abort abound abridge abscond absolve absorb
abstain abstract abuse accelerate accent accentuate accept access acclaim acclimate accompany
accomplish accord accost account accredit accrue accumulate accuse accustom ache achieve acquaint
acquiesce acquire act activate adapt add addict address adhere adjoin adjourn adjudicate adjust
administer admire admonish adopt adore adorn adulterate advance advertise advise advocate aerate
affect affiliate affirm affix afflict afford affront age aggravate aggregate agitate agree aid ail
aim air alarm alert alienate alight align allege alleviate allocate allow allude allure ally alter
alternate amalgamate amass amaze amble ambush amend amount amplify amputate amuse analyze anchor
anger angle anguish animate annex annihilate annotate announce annoy anoint answer antagonize
anticipate apologize appeal appear appease append applaud apply appoint apportion appraise
appreciate apprehend apprentice approach approve arbitrate arch archive argue arm armor arouse
arraign arrange array arrest arrive articulate ascend ascertain ascribe ask aspire assail assault
assemble assent assert assess assign assimilate assist associate assuage assume assure astonish
astound atone attach attack attain attempt attend attest attract attribute attune auction audit
audition augment authorize autograph automate avail avenge average avert avoid avow await awaken
award babble back backfire backpack backtrack badger baffle bail bait bake balance balloon bandage
bandy bang banish bank bankrupt baptize barbecue bargain barge bark barricade barter base bash bask
baste bathe batter battle bawl beach beam beautify beckon beep befriend beguile behave belabor
belch believe belittle bellow belong bemuse benefit bequeath berate bereave beseech besiege bestow
betray bewilder bewitch bias bicker bicycle bill billow bisect blacken blacklist blackmail blame
blanket blare blast blaze bleach bleat bleep blemish blend bless blind blindfold blink blister
block blockade bloom blossom bludgeon bluff blunder blurt blush board boast boat boil bolster bolt
bomb bombard bond book bookmark boom boost boot border bore borrow boss bother bottle bottom bounce
bound bow bowl box boycott brace bracket braid brainstorm brainwash brake branch brand brandish
brave brawl breach breathe brew bribe bridge brief brighten bristle broach broaden broil brood
brown browse bruise brush bubble buck buckle budge budget buffer bulge bulldoze bully bump bundle
bungle buoy burden burn burnish burp burrow bury bustle butcher butter button buzz bypass cable
cache cackle cage cajole calculate calibrate call calm camouflage camp campaign cancel canvass
capitalize capitulate capsize captain captivate capture care caress carpet carry cart cartwheel
carve cascade cash catalog catapult categorize cater cause caution cease cede celebrate cement
censor censure center centralize certify chafe chain chalk challenge champion change channel chant
chaperone charge charm chart charter chase chastise chatter chauffeur cheapen cheat check cheep
cheer cherish chew chide chill chime chirp chisel choke chomp chortle christen chronicle chuck
chuckle churn cinch circle circulate circumvent cite civilize claim clamber clamp clang clarify
clash clasp classify clatter claw clean cleanse clear clench click climb clink cloak clobber clock
cloister clone close clothe cloud clown clump cluster clutch clutter coach coalesce coast coat coax
coddle code coerce coexist cohere coil coin coincide collapse collate collect collide colonize
color comb combat combine comfort command commandeer commence commend comment commentate commission
commute compact compare compensate compete compile complain complement complete complicate
compliment comply compose compost compound comprehend compress comprise compromise compute conceal
concede conceive concern conclude concoct condemn condense condescend condole condone conduct
confess confide configure confine confirm confiscate conflict conform confound confront confuse
congeal congest congregate conjugate conjure connect connive conquer conscript consecrate consent
conserve consider consign consist console conspire constitute constrain constrict construct
construe consult consume contact contain contend continue contort contract contradict contrast
contravene contribute contrive convalesce convene converge converse convert convey convict convince
convulse cook cool cooperate coordinate cope copy copyright corner correct correlate correspond
corrode corrupt cough counsel count counter counteract couple court cover covet cower crack crackle
cradle craft cramp crank crash crave crawl creak cream crease create credit crest cringe crinkle
cripple criticize critique croak crochet cross crouch crowd crown cruise crumble crumple crunch
crusade crush cry cuddle cull culminate cultivate culture curb curdle cure curl curse curtail curve
cushion customize cycle dabble damage dampen dance dangle dare darken darn dart dash date daunt
dawdle dawn daydream daze dazzle deactivate deaden deadlock deafen debase debate debilitate debit
debrief debunk decant decay deceive decelerate decide decimate decipher declaim declare decline
decode decompose decompress decorate decrease decree decrypt dedicate deduce deduct deem deepen
deface defame default defeat defect defend defile define deflate deflect deform defraud defrock
defrost defuse defy degenerate degrade dehydrate deign delay delegate delete deliberate delight
delimit delineate deliver delouse delude deluge delve demand demarcate demean demobilize demolish
demoralize demote denigrate denote denounce dent deny deodorize depart depend depict deplete
deplore deploy deport depose deposit deprecate depreciate depress deprive derail derange deride
derive descend describe desecrate desert deserve design designate desire desist desolate despair
despise destroy detach detail detain detect determine detest dethrone detonate detour detract
devalue devastate develop deviate devise devote devour diagnose dial dice dictate diet differ
diffuse digest digitize dignify digress dilate dilute diminish dimple dine direct disable disagree
disallow disappear disappoint disapprove disarm disband disbelieve disburse discard discern
discharge discipline disclaim disclose discolor disconnect discount discourage discover discredit
discuss disdain disembark disenchant disengage disfigure disgorge disgrace disguise disgust
dishearten dishonor disinfect disinherit dislike dislocate dislodge dismantle dismay dismiss
dismount disobey disorder disorient disown disparage dispatch dispense disperse displace display
displease dispose disprove dispute disqualify disregard disrespect disrupt dissect dissent
dissipate dissolve dissuade distance distill distort distract distress distribute distrust disturb
dive diverge diversify divert divest divide divorce divulge dock doctor document dodge dominate
domineer donate doodle doom dote double doubt douse dovetail downgrade download downplay downsize
doze draft drain dramatize drape dread dream dredge drench dress dribble drift drill drizzle drool
droop drown dry duck dump dunk dupe duplicate dust dwarf dwell dwindle earmark earn ease eclipse
economize edify edit educate effect eject elaborate elapse elate elbow elect electrify elevate
elicit eliminate elongate elope elucidate elude email emanate emancipate embalm embark embarrass
embattle embellish embezzle embitter emblazon embody embolden emboss embrace embroider embroil
emerge emigrate emphasize employ empower empty emulate enable enact enamel enamor encamp encase
enchant encircle enclose encode encompass encounter encourage encroach encrust encrypt encumber end
endanger endear endeavor endorse endow endure energize enfold enforce engage engender engineer
engrave engross engulf enhance enjoin enjoy enlarge enlighten enlist enliven enmesh ennoble enquire
enrage enrapture enrich enroll enshrine enslave ensnare ensue ensure entail entangle enter
entertain enthrall enthrone enthuse entice entitle entrance entreat entrench entrust entwine
enumerate enunciate envelop envisage envy epitomize equal equalize equate eradicate erase erect
erode err erupt escalate escape eschew escort espouse establish esteem estimate estrange etch
eulogize evacuate evade evaluate evaporate evict evidence evoke evolve exacerbate exaggerate exalt
examine exasperate excavate exceed exchange excite exclaim exclude excuse execute exemplify exempt
exercise exert exhale exhaust exhibit exhilarate exhort exhume exile exist exit exonerate expand
expect expedite expend experience experiment expire explain explicate explode exploit explore
export expose expound express expunge extend extinguish extort extract extradite extricate exude
exult fabricate face facilitate factor fade fail faint fake falsify falter fantasize farm fascinate
fashion fasten father fathom fatigue fatten fault favor fear feast feature feign fence fend ferment
fertilize fester festoon fetch fiddle fidget field figure file fill film filter finalize finance
finger finish fire fish fix fixate fizz fizzle flail flake flame flank flare flash flatten flatter
flaunt flavor flaw fleece flex flick flicker flinch flirt float flock flood floor flounder flourish
flout flow flower fluctuate fluff flunk flush fluster flutter foam focus foil fold follow fool
forage force ford forecast foreclose foreshadow forestall forewarn forfeit forge fork form
formalize formulate fortify forward fossilize foster found founder fracture fragment frame
franchise fray freckle frequent freshen frighten fringe frisk fritter frost froth frown frustrate
fry fuel fulfill fumble fume fumigate function fund funnel furnish furrow further fuse fuss gain
gallop galvanize gamble gape garble garden gargle garner garnish gash gasp gather gauge gawk gaze
gear generalize generate germinate gesture gift giggle gild gladden glance glare glaze gleam glean
glide glimmer glimpse glint glisten glitter gloat globalize glorify gloss glow glower glue gnash
gnaw goad gobble gorge gossip gouge govern grace grade graduate graft grandstand grant graph
grapple grasp grate gratify gravitate graze grease greet grieve grill grimace gripe groan groom
groove grope grouch ground group grouse grovel growl grudge grumble grunt guarantee guard guess
guffaw guide gulp gurgle gush gust guzzle hack haggle hail hallow halt halve hammer hamper hand
handcuff handle handpick hanker happen harass harbor harden harm harmonize harness harpoon harrow
harvest hash hassle hasten hatch hate haul haunt hazard head headline heal heap hearten heat heave
heckle hedge heed heft heighten help hemorrhage herald herd hesitate hibernate hiccup highlight
hijack hike hinder hinge hint hire hiss hitch hitchhike hoard hobble hoist holler hollow homogenize
honeymoon honk honor hood hook hoot hope horrify hose host hound house hover howl huddle humanize
humble humiliate humor hunch hunger hunt hurdle hurl hurry hurtle hush hustle hydrate hyphenate
hypnotize ice idealize identify idle idolize ignite ignore illuminate illustrate imagine imbibe
imbue imitate immerse immigrate immobilize immunize impact impair impale impart impeach impede
imperil impinge implant implement implicate implode implore imply import impose impound impoverish
impress imprint imprison improve improvise inaugurate incense inch incinerate incite incline
include increase increment incubate indemnify indent index indicate indict induce induct indulge
infatuate infect infest infiltrate inflame inflate inflict influence inform infringe infuriate
infuse ingest ingratiate inhabit inhale inherit inhibit initial initialize initiate inject injure
ink innovate inoculate inquire inscribe insert insinuate insist inspect inspire install instigate
instill institute instruct insulate insult insure integrate intend intensify interact intercept
interest interface interfere interject interlace interlock interpose interpret interrupt intersect
intertwine intervene interview intimate intimidate intone intoxicate intrigue introduce intrude
inundate invade invalidate invent invert invest invigorate invite invoice invoke involve ionize irk
iron irradiate irrigate irritate isolate issue itch itemize iterate jabber jackknife jail jangle
jaywalk jeer jeopardize jerk jest jettison jiggle jilt jingle jinx join joke jolt jostle journey
joust judge juggle jumble jump justify juxtapose kayak keel key kick kill kindle kiss knead knock
knuckle label labor lace lacerate lack ladle lambaste lament laminate lampoon land landscape
languish lapse lash last latch lather laugh launch launder lavish layer leak lean leap learn lease
leash lecture leer legalize legislate legitimize lengthen lessen letter level lever leverage
levitate levy liaise libel liberate license lick lift light lighten like liken limit limp line
linger link liquefy liquidate lisp list listen litigate litter live liven load loan loathe lobby
localize locate lock lodge loiter long look loom loop loosen loot lounge love lower lubricate lull
lumber lump lunch lunge lurch lure lurk madden magnetize magnify mail maim maintain malign malinger
manage mandate maneuver mangle manhandle manicure manifest manipulate march marinate mark market
maroon marry marshal marvel mash mask masquerade massacre massage master mastermind match mate
matter mature maul maximize meander measure mechanize meddle mediate medicate meditate meld mellow
melt memorize menace mend mention mentor meow merge merit mesh mesmerize mess message migrate milk
mill mime mince mind mine mingle minimize minister mint mirror misbehave misdirect misfire misguide
mishandle misinform misjudge mislabel mismanage mismatch misplace misprint misquote miss misspell
mistreat mistrust mistype misuse mitigate mix moan mobilize mock model moderate modernize modify
modulate moisten mold mollify molt monitor monopolize moor mope moralize mortgage mortify mother
motion motivate motor mount mourn mouth move mow muddle muddy muffle mulch mull multiply mumble
mummify munch murder murmur muse mushroom muster mutate mute mutilate mutter muzzle mystify nail
name narrate narrow naturalize nauseate navigate near neaten need negate neglect negotiate neigh
neighbor nest nestle nettle network neutralize nibble nickname nominate normalize nose nosedive
notarize notch note notice notify nourish nudge nullify numb number nurse nurture nuzzle obey
obfuscate object obligate oblige obliterate obscure observe obsess obstruct obtain occasion occupy
offend offer officiate ogle oil ooze open operate oppose oppress opt optimize orbit ordain order
organize orient originate orphan oscillate ostracize oust outclass outflank outlast outlaw outline
outlive outmatch outnumber outpace outperform outrage outrank outreach outsmart outsource outweigh
overact overawe overbook overburden overcharge overcook overcrowd overdose overflow overhaul
overheat overload overlook overpower overprice overrate overreach overreact overrule overshadow
overstate overstay overturn overuse overvalue overwhelm overwork owe own oxidize pace pacify pack
package paddle padlock page pain paint pair pale pamper pander pant parachute parade parallel
paralyze paraphrase pardon pare parent park parody parole parrot parse part partition partner pass
paste pasteurize patch patent patronize patter pattern pause pave pawn peak peck pedal peddle peek
peel peep peer peeve pelt penalize penetrate pepper perceive perch percolate perfect perforate
perform perfume perish perk permeate perpetrate perpetuate perplex persecute persevere persist
personify perspire persuade pertain perturb peruse pervade pester petition petrify phase phone
photocopy photograph phrase pick picket pickle picture piece pierce pile pilfer pillage pilot pinch
pine pinpoint pioneer pipe pique pirate pitch pity pivot placate place plagiarize plague plant
plaster play plead please pleat pledge plow pluck plume plummet plunder plunge poach pocket point
poise poison poke polarize police polish poll pollinate pollute ponder pool popularize populate
pore portion portray pose position possess post postmark postpone postulate posture pounce pound
pour pout powder power practice praise prance prattle pray preach precede preclude predate predict
predispose preempt preen preface prefix preheat prejudge prejudice premiere preoccupy prepare
prescribe present preserve preside press pressure pressurize presume presuppose pretend prevail
prevent preview prey price prick prickle prime primp print prioritize privatize privilege prize
probe proceed process proclaim procure produce profess profile profit progress prohibit project
prolong promenade promise promote prompt pronounce propagate prophesy propose proscribe prosecute
prospect prosper prostrate protect protest protract protrude prove provide provision provoke prowl
prune pry publicize publish pucker puff pull pulsate pulse pulverize pummel pump punch punctuate
puncture punish purchase purge purify purport purr purse pursue push putter puzzle quack quadruple
quake qualify quantify quarantine quarrel quarry quarter quash quaver quell quench query question
queue quibble quicken quiet quilt quiver quote race radiate radio raffle rage raid rail rain raise
rake rally ramble rampage range rank rankle ransack ransom rant rasp rate ratify ration rattle
ravage rave ravel reach react reactivate readjust reaffirm realign realize reallocate reap reappear
reapply reappoint rear rearm rearrange reason reassemble reassert reassess reassign reassure
reattach reawaken rebalance reboot rebound rebuff rebuke recall recant recapture recede receive
recharge recheck recite reckon reclaim recline recognize recoil recollect recommend recompile
reconcile reconnect reconsider record recount recoup recover recreate recruit rectify recuperate
recycle redact redden redecorate redeem redefine redeploy redesign redevelop redirect rediscover
redouble redraft redress reduce reek reel reelect reemerge reenact reenter reexamine referee
reference refill refinance refine reflect refocus reform refract refrain refresh refuel refund
refurbish refuse refute regain regale regard regenerate register regress regroup regulate rehash
rehearse reheat rehire rehouse reign reignite reimburse rein reinforce reinstall reinstate reinvent
reinvest reissue reiterate reject rejoice rejoin rejuvenate rekindle relabel relapse relate
relaunch relax relay relearn release relegate relent relieve relinquish relish relive reload
relocate rely remain remark remarry rematch remedy remember remind reminisce remodel remount remove
rename render renew renounce renovate rent reopen reorder reorganize repackage repaint repair
repatriate repeal repeat repent rephrase replace replant replay replenish replicate reply report
repose reposition repossess represent repress reprimand reprint reproach reprocess reproduce
repudiate repulse repurpose request require reroute reschedule rescind rescue reseal research
resemble resent reserve resettle reshape reshuffle reside resign resist resolve resonate resort
resound respect respire respond rest restart restate restock restore restrain restrict restyle
result resume resupply resurface resurrect retail retain retaliate retest retire retool retort
retouch retrace retract retrain retreat retrieve retry return retype reunify reunite reuse revamp
reveal revel revenge revere reverse revert review revise revisit revitalize revive revoke revolt
revolve reward rework rhyme ricochet riddle ridicule rifle rile rinse riot ripen ripple risk rival
rivet roam roar roast rock rocket roll romp roost root rope rotate round rouse route rove row
ruffle ruin rule rumble rummage rumor rumple rupture rush rust rustle sabotage sacrifice sadden
saddle safeguard sail salivate salt salute salvage sample sanctify sanction sand sandwich sanitize
sashay satirize satisfy saturate saunter save savor scald scale scamper scandalize scare scatter
scavenge scent schedule scheme school scoff scold scoop scorch score scorn scour scout scowl
scrabble scramble scrape scratch scrawl scream screech screen screw scribble scrimp script scroll
scrounge scrunch scrutinize scuff scuffle sculpt sculpture scurry scuttle seal sear search seat
secede seclude secrete section secure sedate seduce seed seem seep seesaw seethe segment segregate
seize select sense sensitize sentence separate sequence sequester serenade serialize serve service
settle sever sew shackle shade shadow shame shampoo shape share sharpen shatter shave shear sheathe
shell shelter shelve shepherd shield shift shimmer shine shipwreck shirk shiver shock shoplift
shorten shortlist shoulder shout shove shovel show showcase shower shriek shrivel shroud shudder
shuffle shunt shush shutter shuttle sicken side sideline sidetrack sidle sift sigh sight sign
signal signify silence simmer simplify simulate singe single siphon situate size sizzle skate
sketch skewer ski skirt skulk skydive skyrocket slacken slander slant slash slather slaughter
sleepwalk slice slight slither slobber slope slosh slouch slow slumber slump slurp smack smash
smear smell smelt smile smirk smoke smolder smooth smother smudge smuggle snack snare snarl snatch
sneak sneer sneeze snicker sniff sniffle snivel snoop snooze snore snorkel snort snow snowball
snuff snuggle soak soar socialize soften soil solace solder solicit solidify solve soothe sort
sound source sow space spangle spare spark sparkle spatter spawn spear spearhead specialize specify
speckle speculate spell spew spice spike spill spiral splash splatter splice splinter splurge
splutter spoil sponge sponsor spook spoon sport spotlight spout sprain sprawl spray sprinkle sprint
sprout spurn spurt sputter spy squabble squander square squash squawk squeak squeal squeeze squelch
squint squirm squirt stabilize stack staff stage stagger stagnate stain stake stalk stall stammer
stamp stampede staple starch stare start startle starve stash state station stay steady steam steer
stencil stereotype sterilize stew stiffen stifle stigmatize stimulate stipulate stitch stock
stockpile stoke stomp stone stoop store storm stow straddle straggle straighten strain strand
strangle stray streak stream streamline strengthen stress stretch strive stroke stroll structure
struggle study stuff stumble stunt stupefy stutter style stylize subdue subject subjugate submerge
subscribe subside subsidize subsist substitute subtitle subtract subvert succeed succumb suck
suckle sue suffer suffice suffocate suggest suit sulk summarize summon sunbathe supersede supervise
supplant supplement supply support suppose suppress surf surface surge surmise surmount surpass
surprise surrender surround survey survive suspect suspend sustain swaddle swagger swallow swamp
swarm sway sweat sweeten swell swelter swerve swindle swipe swirl swish switch swivel swoon swoop
swoosh symbolize sympathize sync syndicate synthesize tabulate tack tackle tailgate tailor taint
talk tally tame tamp tamper tangle tantalize tape taper target tarnish taste tattle tattoo taunt
tax team tease teem teeter telegraph telephone televise temper tempt tend tender tense term
terminate terrify terrorize test testify tether text texture thank thatch thaw theme theorize
thicken thirst thrash thread threaten thresh thrill thrive throng throttle thumb thump thunder
thwart tick ticket tickle tidy tighten tile tilt time tinge tingle tinker tinkle tint tire title
toast toddle toggle toil tolerate tone topple torch torment torture toss total totter touch toughen
tour tousle tout tow tower toy trace track trade trail train traipse tramp trample transact
transcend transcribe transfix transform transgress transit translate transpire transplant transport
transpose trash traumatize travel traverse trawl treasure treat tremble trend trespass trick
trickle trifle trigger trill triple triumph trivialize troop trouble trounce trudge trumpet
truncate trundle trust try tuck tumble tune tunnel turn tussle tutor tweak tweet tweeze twiddle
twinge twinkle twirl twist twitch twitter type typify tyrannize umpire unbalance unblock unbolt
unbuckle unburden unbutton uncheck unclench uncoil uncork uncouple uncover underline undermine
underrate underscore understate undervalue undock undress unearth unfasten unfold unfurl unhand
unhinge unhook unify unite unlace unlatch unlearn unleash unload unlock unmask unnerve unpack
unravel unroll unsaddle unscramble unscrew unseal unseat unsettle untangle unveil update upend
upgrade upholster uplift upload uproot upstage urbanize urge use usher usurp utilize utter vacate
vacation vaccinate vacillate vacuum validate value vandalize vanish vanquish vaporize varnish vary
vault veer veil venerate vent ventilate venture verge verify vex vibrate victimize videotape view
vilify vindicate violate visit visualize vocalize voice void volley volunteer vote vouch vow voyage
waddle wade waffle waft wage wager waggle wail wait waive waken walk wall wallop wallow wallpaper
waltz wander wane wangle want warble ward warm warn warp warrant wash waste watch water waterproof
wave waver wax weaken wean weather wedge weigh welcome weld whack wheedle wheel wheeze whimper
whine whinny whirl whirr whisk whisper whistle whiten whitewash whittle whoop whoosh widen widow
wield wiggle wilt wince winch wing wink winnow wipe wire wish wither witness wobble wonder woo word
work worm worry worsen worship wound wrangle wreak wreck wrench wrest wrestle wriggle wrinkle
writhe wrong yank yawn yearn yell yelp yield yodel zoom
