abet acquit admit allot annul bag ban bar bat bed beg blot blur bob brag bud bug cap char chat chip
chop chug clap clip clog clot commit compel control cram crop dab dam debug defer deter dim dip
dispel dot drag drip drop drum dub embed emit entrap equip excel expel fan fit flag flap flip flit
flop fog fret gag grab grin grip hem hop hug hum incur infer jab jam jog jot jut kidnap knit knot
lag lap lob log lop lug map mar mob mop nab nag nap nip nod occur omit outwit overlap pad pat
patrol peg pen permit pet pin plan plod plop plot plug pop prefer prod prop propel quip ram rap
rebel rebut recap recur refer refit regret remit repel rev rig rip rob rot rub sag sap scab scam
scan scar scrap scrub ship shop shred shrug shun sin sip skid skim skin skip slam slap slip slop
slur snag snap snip snub sob span spar spot spur squat stab star stem step stir stop strap strip
strum strut stun submit sum swab swap swat tag tan tap thin throb thrum thud tip top transfer
transmit trap trek trim trip trot tug unplug unwrap unzip wag whip whir wrap yap zap zigzag zip
