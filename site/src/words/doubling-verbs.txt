abet abhor abut acquit admit allot annul backlog bag ban bar bat bed befit beg blab blog blot blur
bob bootleg brag bud bug cap char chat chip chop chug clap clip clog clot commit compel concur
confer control cram crib crop dab dam debug defer demur deter dim dip disbar dispel dog dot drag
drip drop drum dub eavesdrop embed emit entrap equip excel expel extol fan fib fit flag flap flip
flit flop flub fog format fret gab gag gel grab grin grip gut handicap hem hobnob hop hug hum impel
incur infer jab jam jet jig jog jot jut kid kidnap kneecap knit knot lag lap lob log lop lug man
map mar mob mop mug nab nag nap nip nod occur omit outfit outstrip outwit overlap overstep pad pat
patrol peg pen permit pet pig pin pit plan plod plop plot plug pop pot prefer prep prod program
prop propel pun quip ram rap readmit rebel rebut recap recur refer refit reformat regret remit
repel resubmit rev rig rip rob rot rub sag sap scab scam scan scar scrap scrub ship shop shred
shrug shun sidestep sin sip skid skim skin skip slam slap slim slip slog slop slot slug slur snag
snap snip snub sob span spar spot spur squat stab star stem step stir stop strap strip strum strut
stun submit sum sun swab swap swat swig tag tan tap tar thin throb thrum thud tin tip top transfer
transmit trap trek trim trip trot tug unclip underpin unpin unplug unsnap unwrap unzip vet wad wag
whip whir wrap yap zap zigzag zip
