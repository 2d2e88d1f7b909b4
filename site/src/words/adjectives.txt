able abrupt absent absolute absurd abundant academic accurate active actual acute adamant adept
adequate admirable adorable adverse affable agreeable aimless amiable ample angry annual anxious
apparent apt ardent arduous arrogant artful artistic astute athletic attentive audible austere
authentic automatic avid awful awkward bad bare bashful basic beautiful bitter blind blissful blunt
bold brave brief bright brilliant brisk broad brutal busy calm candid capable careful careless
casual cautious ceaseless central certain chaotic cheap cheerful chief chronic civil clean clear
clever close clumsy cold comical common complete constant cool cordial correct crisp critical
crucial cruel cultural curious dainty dangerous dark dear decent decisive deep defiant definite
deft delicate delicious dense desperate devious devout different diligent dim direct discreet
dismal distant distinct divine double doubtful dramatic drastic dreadful eager earnest easy
ecstatic eerie effective efficient elegant eloquent eminent emotional emphatic endless energetic
enormous entire envious equal erratic erroneous essential eternal ethical even eventual evident
exact excellent excessive exclusive expensive explicit external extreme faint fair faithful false
famous fatal fearful fearless feeble ferocious fervent fierce final financial firm flat fluent fond
foolish formal fortunate frank frantic free frequent fresh frugal furious general generous genetic
genial gentle genuine glad gleeful global glorious glum gorgeous graceful gracious gradual grateful
great greedy grim gruff happy hard harmful harmless harsh hasty heartless hearty heavy hectic
helpful helpless heroic hesitant hideous high hoarse honest hopeful hopeless horrible hot huge
humble hungry icy ideal identical immediate immense impatient important incessant incorrect
indignant indirect infinite informal ingenious inherent initial innate innocent insane insistent
instant intense intent internal intimate intricate intuitive invisible inward ironic jealous joyful
joyous just keen kind large late lavish lawful lazy legal legible lenient lethal liberal light
literal local logical loose loud loyal lucid lucky lyrical mad magical main majestic manual medical
meek memorable mental merciful merciless mere merry mild moderate modest moral mortal most musical
mutual naive narrow natural near neat necessary needless negative negligent nervous neutral new
nice nimble noble noisy normal notable obedient obvious odd official ominous open optical optimal
optional oral ordinary organic original outward painful partial particular passive patient peaceful
peculiar pensive perfect perilous permanent perpetual personal physical placid plain playful
pleasant polite political poor popular positive possible powerful practical precious precise
previous private probable profound prompt proper proud prudent pure quaint quick quiet radiant
radical random rapid rare rash rational ready real reasonable recent reckless regal regular
relative relevant reliable reluctant remote resolute restful restless reverent rich right rigid
robust romantic rough royal rude rueful ruthless sad safe savage scarce seamless secret secure
selfish selfless senseless sensible sensitive separate serene serious severe shameful shameless
sharp sheepish short shrewd shy silent similar simple sincere skillful slight slow sly smart smooth
smug snug social soft sole solemn solid special specific splendid staunch steadfast steady steep
stern stiff strange strategic strenuous strict strong stubborn studious stupid stylish subtle
successful sudden suitable sullen superb supreme sure sweet swift tactful tearful technical tedious
temporary tenacious tender tense tentative tenuous terrible terrific terse thankful thick thin
thorough thoughtful tight timid tireless total tragic tranquil typical ultimate unfair unhappy
unique universal unkind unusual unwise upward urgent useful useless usual utter vacant vague vain
valiant valid various vast vehement verbal vertical vibrant vicious vigorous violent virtual
visible visual vital vivid vocal warm wary weak weary wicked wide wild wise wistful woeful
wonderful wrong wry zealous
