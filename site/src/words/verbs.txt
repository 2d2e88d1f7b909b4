abandon abate abduct abolish abound absorb abstain abuse accept access acclaim accompany accord
account accuse ache achieve acquire act activate adapt add address adhere adjust admire adopt adore
adorn advance advertise advise advocate affect affirm afflict afford age agitate agree aid ail aim
air alarm alert alight align allege allocate allow allude allure ally alter alternate amass amaze
amble ambush amend amount amplify amuse analyze anchor anger angle animate annotate announce annoy
anoint answer apologize appeal appear appease append applaud apply appoint appraise approach
approve arch archive argue arm arouse arrange arrest arrive ascend ask aspire assail assault
assemble assent assert assess assign assist associate assume assure astonish astound atone attach
attack attain attempt attend attest attract attribute audit audition augment automate avail avenge
average avert avoid await awaken award babble back baffle bail bait bake balance bandage bang
banish bank bargain barge bark barter base bash bask baste bathe batter battle bawl beam beckon
beep befriend beguile behave belch believe belittle bellow belong bemuse benefit berate besiege
bestow betray bewilder bewitch bicker bill billow blame blare blast blaze bleach bleat blend bless
blink blister block bloom blossom bluff blunder blush board boast boat boil bolster bomb bond book
boom boost boot border bore borrow boss bother bottle bounce bound bow bowl box brace braid brake
branch brand brawl breach breathe brew bribe brighten bristle broaden brood browse bruise brush
bubble buck buckle budge budget bulge bully bump bundle burden burn burp burrow bury bustle butter
button buzz cackle calculate call camp campaign cancel capsize capture care caress carry carve
cascade cash cater cause caution cease cede celebrate cement censor censure center certify chafe
chain chalk challenge change chant charge charm chart chase chatter cheapen cheat check cheep cheer
cherish chew chide chill chime chirp choke chomp chortle chuck chuckle churn circle cite claim
clamber clamp clang clarify clash clasp classify clatter claw clean cleanse clear clench click
climb clink clone close clothe clump cluster clutch clutter coach coast coax coil collapse collect
collide color comb combine comfort command commence comment commute compare compete compile
complain complete comply compose compute conceal concede concern conclude condemn conduct confess
confide confine confirm conflict confront confuse connect conquer consent conserve consider consist
console construct consult consume contact contain contend continue contract contrast convert convey
convict convince cook cool cope copy correct corrode cough count cover covet cower crack crackle
craft cramp crank crash crave crawl creak cream crease create credit cringe croak cross crouch
crowd crown cruise crumble crumple crunch crush cry cuddle curdle cure curl curse curve cycle
dabble damage dampen dance dangle dare darken darn dart dash date daunt dawdle dawn daze dazzle
deafen debate decant decay deceive decide decipher declare decline decode decorate decrease decree
dedicate deduce deduct deem deepen deface defeat defend define deflate deflect deform defrost
defuse defy degrade delay delegate delete deliberate delight deliver delude deluge delve demand
demolish demote denote denounce dent deny depart depend depict deplete deplore deploy deport
deposit depress deprive derail deride derive descend describe desert deserve design desire despair
despise destroy detach detail detain detect determine detest detonate develop deviate devise devote
devour dial dice dictate differ digest dilute diminish dine direct disable disagree disappear
discard discount discover discuss disguise disgust dislike dismay dismiss display dispose dispute
disrupt dissolve distort distract disturb dive divert divide dock dodge dominate donate doodle doom
dote doubt douse doze draft drain drape dread dream dredge drench dress dribble drift drill drizzle
drool droop drown dry duck dump dunk dust dwell dwindle earn ease eclipse edify edit educate eject
elaborate elapse elate elect electrify elevate elicit eliminate elongate elope elude email emanate
embark embarrass embody emboss embrace embroider emerge emigrate employ empower empty emulate
enable enact encase enchant encircle enclose encode encounter encourage encrust encrypt end
endanger endear endeavor endorse endow endure energize enfold enforce engage engrave engross engulf
enhance enjoy enlarge enlighten enlist enliven enquire enrage enrich enroll enslave ensnare ensue
ensure entail entangle enter entertain enthuse entice entitle entreat entrust entwine envelop
envisage envy equal equate eradicate erase erect erode err erupt escalate escape eschew escort
espouse establish esteem estimate etch evacuate evade evaluate evaporate evict evoke evolve exalt
examine excavate exceed exchange excite exclaim exclude excuse execute exercise exert exhale
exhaust exhibit exile exist exit expand expect experience expire explain explode exploit explore
export expose express extend extract exude face fade fail faint fake falter farm fascinate fashion
fasten fathom favor fear feast fend ferment fester fetch fidget figure file fill film filter
finance finish fire fish fix fizz fizzle flail flank flare flash flatten flatter flaunt flavor flex
flick flicker flinch flirt float flock flood flounder flourish flow flower flush flutter foam focus
foil fold follow fool forage force ford forge fork form foster found fracture frame fray freshen
frighten frown fry fuel fumble function fund furnish fuse fuss gain gallop gamble gape gargle
garnish gash gasp gather gauge gaze generate germinate gesture giggle glance glare glaze gleam
glean glide glimmer glimpse glint glisten glitter gloat glow glue gnash gnaw gobble gossip gouge
govern grace graduate graft grant grapple grasp grate graze grease greet grieve grill grimace groan
groom grope ground group growl grumble grunt guarantee guard guess guide gulp gurgle gush hack
haggle hail halt halve hammer hand handle happen harden harm harness harvest hasten hatch hate haul
haunt head heal heap heat heave heckle heed heighten help herd hesitate hibernate hijack hike
hinder hint hire hiss hitch hoard hobble hoist honk honor hook hoot hope host hover howl huddle
hunch hunger hunt hurl hurry hurtle hush hustle ice idealize identify idle idolize ignite ignore
imagine imitate immerse impair impart impede implore imply import impose impress imprint imprison
improve incite incline include increase incubate indent indicate induce indulge infect infest
inflame inflate inflict influence inform infuse ingest inhabit inhale inherit inhibit initiate
inject injure innovate inquire inscribe insert insist inspect inspire install instruct insulate
insult insure integrate intend interact intercept interest interfere interpret interrupt intersect
intervene interview intrigue introduce intrude inundate invade invent invert invest invite invoke
involve irk iron irrigate irritate isolate issue itch itemize iterate jangle jeer jerk jest jingle
join joke jolt jostle judge juggle jumble jump justify kick kill kindle kiss knead knock label
labor lack lament land lapse lash last latch laugh launch leak lean leap learn lease lecture leer
legalize legislate lengthen lessen level levitate levy liberate license lick lift lighten like
liken limit limp line linger link list listen litter live load loan loathe locate lock lodge loiter
long look loom loop loosen loot lounge love lower lull lumber lunge lurch lure lurk magnify mail
maintain manage mangle march mark market marry marvel mash mask massage master match mate matter
mature meander measure meddle mediate meditate meld melt memorize menace mend mention meow merge
merit mesmerize mess migrate milk mime mince mind mine mingle miss mix moan mock model modify
moisten mold molt mope motivate mount mourn move muddle muffle multiply mumble munch murder murmur
muse muster mutate mutter nail name narrate narrow navigate near need negate neglect negotiate
neigh nest nestle nibble nominate note notice notify nourish nudge nurse nurture nuzzle obey object
oblige obscure observe obsess obstruct obtain occupy offend offer oil ooze open operate oppose
oppress opt optimize orbit ordain order organize orient originate oust outlast outline outlive
outrage overflow overlook overturn owe own pace pack paddle paint pamper pant parade pardon park
parse part pass paste patch patent patter pause pave peck pedal peddle peek peel peep peer penalize
penetrate perceive perch perfect perform perish perk perplex persevere persist perspire persuade
pertain peruse pester petrify phone pick pierce pile pinch pitch pity pivot place plague plant
plaster play plead please pleat pledge plow pluck plummet plunder plunge poach point poise poison
poke police polish poll pollute ponder portray pose possess post postpone pounce pound pour pout
practice praise prance pray preach precede predict preen prepare preserve preside press presume
pretend prevail prevent preview prey prick prickle prime print probe proceed process proclaim
produce profit progress prohibit project prolong promise promote prompt pronounce propose prosper
protect protest prove provide provoke prowl prune pry publish puff pull pump punch punish purchase
purge purify purr pursue push puzzle quack quake qualify quarrel quell quench question queue
quicken quiver quote race radiate rage raid rain raise rake rally ramble range rank ransack rant
rasp rate rattle ravage rave reach react readjust realign realize reap reappear rear rearrange
reason reassure reboot rebound rebuff rebuke recall recapture recede receive recharge recite reckon
reclaim recline recognize recoil recollect recommend reconcile record recount recover recreate
recruit rectify recycle redden redeem redesign redirect reduce reek reel refill refine reflect
reform refract refrain refresh refuel refund refuse refute regain regale regard register regroup
regulate rehearse reheat reign reinforce reject rejoice rejoin relapse relate relax relay release
relent relieve relish relive reload relocate rely remain remark remember remind remodel remove
rename render renew renounce renovate rent reopen repaint repair repeal repeat repent replace
replay replenish reply report repose represent repress reprint reproach reproduce request require
rescue research resemble resent reserve reshape reside resign resist resolve resonate resort
resound respect respond rest restart restate restock restore restrain restrict result resume retail
retain retaliate retire retort retrace retract retreat retrieve retry return reunite reuse revamp
reveal revel revenge revere reverse revert review revise revisit revive revoke revolt revolve
reward rhyme rinse ripen ripple risk roam roar roast rock roll romp roost rotate round rouse rove
row ruffle ruin rule rumble rummage rush rust rustle sacrifice sadden sail salute salvage satisfy
saunter save savor scald scamper scare scatter scavenge schedule scoff scold scoop scorch score
scorn scour scout scowl scramble scrape scratch scrawl scream screech screw scribble scuff sculpt
scurry scuttle seal sear search seat secede seclude secrete secure sedate seem seep seethe seize
select sense separate serve settle sever sew shackle shade shame shape share sharpen shatter shave
shear sheathe shelter shelve shield shift shimmer shine shirk shiver shock shorten shout shove
shovel show showcase shower shriek shrivel shroud shudder shuffle shunt sift sigh sign signal
silence simmer simplify simulate sizzle skate sketch skewer ski slant slash slice slither slouch
slow slumber slump slurp smack smash smear smell smile smirk smoke smooth smother smudge smuggle
snare snarl snatch sneak sneer sneeze sniff snoop snooze snore snort snow snuggle soak soar soften
soil solve soothe sort sound sow spare spark sparkle spawn specify spell spill splash splice
splinter spoil sponsor sprain sprawl spray sprinkle sprint sprout spurt spy squabble squander
squash squawk squeak squeal squeeze squint squirm squirt stabilize stack stagger stagnate stain
stalk stall stammer stamp stampede stare start startle starve stash state stay steady steam steer
sterilize stew stiffen stifle stimulate stitch stock stoke stomp stoop store storm stow straddle
straggle strain strangle stray streak stream stress stretch strive stroke stroll struggle study
stuff stumble stutter subdue submerge subscribe subside subtract succeed suck sue suffer suffice
suggest suit sulk summon supply support suppose suppress surf surface surge surpass surprise
surrender surround survey survive suspect suspend sustain swallow swarm sway sweat sweeten swell
swerve swindle swirl swish switch swivel swoon swoop tack tackle taint talk tally tame tamper
tangle tape taper target tarnish taste taunt tax tease teem teeter televise tempt tend terminate
terrify terrorize test testify tether thank thatch thaw theorize thicken thirst thrash thread
threaten thresh thrill thrive thump thunder thwart tick tickle tidy tighten tilt time tingle tinker
tinkle tire toast toddle toggle toil tolerate topple torment toss total totter touch tour tow trace
track trade trail train tramp trample transform translate transport travel traverse trawl treasure
treat tremble trespass trick trickle trigger triple triumph trouble trudge trundle trust try tuck
tumble tune turn tweak tweet twinkle twirl twist twitch type typify unbutton uncoil uncover
underline undermine undress unearth unfasten unfold unfurl unify unite unleash unload unlock unmask
unpack unravel unroll unsettle untangle unveil update upgrade uplift upload uproot urge use usher
usurp utilize utter vacate validate value vanish vanquish varnish vary veer venerate vent ventilate
venture verify vex vibrate view violate visit volunteer vote vouch vow waddle wade waft wager wail
wait waken walk wallow waltz wander wane want warble warm warn warp wash waste watch water wave
waver wax weaken weather wedge weigh welcome weld whack wheeze whimper whine whirl whisk whisper
whistle whiten whittle widen wield wiggle wilt wince wink wipe wish wither witness wobble wonder
work worry worsen wound wrangle wreck wrench wrestle wriggle wrinkle writhe yank yawn yearn yell
yelp yield yodel zoom
