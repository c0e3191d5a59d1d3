ABS ADO ADS AFT AHA AIL ALE ALP ALT AMP APP APT ARK ASP AUK AWE AWL AYE BAA BAH BEY BID BIO BIZ
BOA BOB BOD BOO BOP BOT BRA BRO BRR BUM BUR BYE CAD CAM CAW CAY CHI CIS COB CON COO COP COS COX
COY CUD CUR DAL DAW DEV DIE DIS DOC DON DOS DUB DUD DUN DUO EBB EEK EFT EGO EKE ELL EMS EON ERE
ERG ERR ETA FAB FAD FAX FEN FEY FEZ FIB FIE FLU FOB FOP GAB GAD GAG GAL GAR GEE GIG GIN GIT GNU
GOB GOD GOO GUN GYM HAG HAH HAP HEP HEW HEX HEY HIE HMM HOB HOD HOE HUH ICK IDS IFS ILK INS ION
IRE IRK JAG JIB JOT JUT KEN KIN KIP KOI LAC LAG LAM LAX LEA LEE LEI LIB LOB LOO LOP LUG LUX LYE
MAC MAM MAR MAW MAX MEH MEW MIC MID MIN MOD MOM MOO MOW MUM NAB NAG NAH NAN NAY NEB NIB NIL NIP
NIT NIX NOG NON NTH NUB NUN OAF OBI ODE OFT OHM OHO OLE OOH OPS OPT ORC ORT OVA OWE PAP PAR PAX
PEC PEE PEP PER PEW PHI PIC PIP PIS PIX PLY POX PRO PRY PSI PUS QAT RAD RAP REF REP RET REV REX
RHO ROE RUE RUM RUT RYE SAC SAX SEC SEX SHH SIB SIC SIM SIN SIS SOD SOL SOP SOT SOY STY SUB SUE
SUP TAD TAM TAT TAU TAW TEE THY TIC TIS TOG TOM TOR TOT TUN TUT TUX UGH UMP UPS VAC VEG VIA VIE
VIM WAD WAN WEE WEN WIZ WOE WOK WOO WOT WOW WRY YAW YAY YEA YEN YEP YEW YIN YIP YON YUK YUM YUP
ZAG ZED ZEN ZIG ZIT

ABED ABET ABLY ABUT ACED ACES ACHY ACME ACTS ADDS AEON AFAR AFRO AGAR AGED AGES AGOG AGUE AHEM
AHOY AIDE AIDS AILS AIMS AIRS AIRY AJAR AKIN ALAS ALEE ALES ALGA ALIT ALLY ALMS ALOE ALPS ALTO
ALUM AMEN AMID AMOK AMPS ANEW ANKH ANON ANTE ANTI ANTS APED APES APEX APPS APSE AQUA ARCS ARIA
ARID ARKS ARMS ARTS ARTY ASHY ASKS ASPS ATOM ATOP AUKS AURA AUTO AVER AVID AVOW AWED AWES AWLS
AWOL AWRY AXED AXES AXIS AXLE AXON AYES BAAS BABE BADE BAGS BALK BALM BANE BANS BARB BARD BARF
BARS BASH BASK BASS BATE BATS BAUD BAWD BAWL BAYS BEAU BECK BEDS BEER BEES BEET BEGS BERG BERM
BETA BETS BEVY BIAS BIBS BIDE BIDS BIER BIFF BILE BILK BINS BIOS BITS BLAB BLAH BLED BLEW BLIP
BLOC BLOG BOAS BOBS BODE BODS BOGS BOLA BOLL BOMB BONG BONK BONY BOON BOOR BOOS BOPS BOSH BOTS
BOUT BOWS BOYS BOZO BRAD BRAS BRAT BRAY BRED BRIE BRIG BROS BROW BRUT BUDS BUFF BUGS BULK BUMS
BUNG BUNS BUNT BUOY BURG BURL BURP BURR BURS BURY BUST BUTT BUYS BUZZ BYES BYTE CABS CADS CAMS
CANS CANT CAPS CARB CARP CARS CASH CASK CATS CAWS CEDE CENT CHAD CHAI CHAR CHEZ CHIC CHIT CHOW
CHUB CHUG CHUM CIAO CITE CLAD CLEF CLOD CLOP CLOT COAX COBS CODA CODS COED COGS COIF COKE COLA
COMA CONK CONS CONY COOP COOS COOT COPE COPS COSH COSY COTE COTS COUP COWL COWS CRAG CRAM CRAW
CRED CRUD CRUX CUBS CUDS CUES CUFF CULL CULT CUPS CURD CURS CURT CUSP CUSS CUTS CYAN CYST CZAR
DABS DADO DADS DAFT DAIS DALE DALS DAME DAMN DAMS DANG DANK DARN DATA DAUB DAWS DAYS DAZE DEAD
DEAN DEBT DEEM DEFT DEFY DELI DELL DEMO DENS DENY DEWS DEWY DHAL DHOW DIBS DIED DIES DIFF DIGS
DIKE DILL DIMS DING DINK DINS DINT DIPS DIRE DISC DISK DISS DITZ DIVA DOCS DODO DOFF DOGS DOJO
DOLE DOLT DONG DONS DOOM DOPE DORK DORM DOSS DOST DOTE DOTH DOTS DOUR DOZE DOZY DRAB DRAM DRAT
DRAY DREY DRUB DRUG DUAL DUBS DUCT DUDE DUDS DUES DUFF DULY DUMB DUMP DUNG DUNK DUOS DUPE DUTY
DYAD DYED DYER DYES EARL EARS EATS EAVE EBBS EDDY EDGY EDIT EELS EFTS EGAD EGGS EGOS EKED EKES
ELKS ELLS ELMS EMIR EMIT EMUS ENDS ENVY EONS EPEE EPIC ERAS ERGO ERGS ERRS ESPY ETCH EURO EVES
EVIL EWER EWES EXEC EXPO EYED EYES FADS FAIN FANG FANS FATE FATS FAUN FAUX FAZE FEAT FEES FEND
FENS FESS FEST FETA FETE FEUD FIAT FIBS FIEF FIFE FIGS FINK FINS FIRS FITS FLAB FLAK FLAN FLAW
FLAX FLAY FLED FLEE FLEX FLIT FLOE FLOG FLUB FLUE FLUX FOBS FOCI FOES FOGS FOGY FOPS FORD FORE
FOUL FOWL FOXY FRAT FRAY FRET FUME FUNK FURL FURS FURY FUSE FUZZ GABS GADS GAFF GAGA GAGS GAIT
GALA GALL GALS GAMY GANG GAPE GAPS GARB GARS GASH GASP GAWK GAWP GEEK GELD GELS GEMS GENE GENT
GETS GHEE GIBE GIGS GILD GILL GILT GINS GIRD GIST GLAM GLEN GLIB GLOB GLOP GLUG GLUM GLUT GNAT
GNAW GNUS GOAD GOBS GOBY GODS GOOF GOON GOOP GORE GORY GOSH GOTH GOUT GRAD GRAM GREY GRIM GRIT
GROG GROK GROT GRUB GUFF GUMS GUNK GUNS GURU GUSH GUTS GUYS GYMS GYRE GYRO HACK HAFT HAGS HAKE
HALE HALO HAMS HANK HARK HART HASH HAST HATE HATH HATS HAYS HAZE HECK HEED HEFT HEIR HELL HELM
HEMP HEMS HENS HERS HEWN HEWS HICK HIED HILT HIND HIPS HISS HITS HOAR HOAX HOBO HOBS HOCK HODS
HOED HOES HOGS HOMY HONE HONK HOPS HUBS HUED HUES HUFF HUGS HULA HULK HULL HUMP HUMS HUNK HURL
HUSK HUTS HYMN HYPE IAMB IBEX IBIS ICED ICES ICKY IDOL IFFY ILEX ILKS IMPS INFO INKS INKY INNS
IONS IOTA IRES IRIS IRKS ISLE JABS JACK JADE JAGS JAMB JAMS JAPE JARS JAWS JAYS JAZZ JEAN JEER
JERK JEST JETS JIBE JIBS JIFF JIGS JILT JINN JINX JIVE JOBS JOCK JOGS JOLT JOTS JOWL JOYS JUDO
JUGS JUKE JUNK JURY JUTE JUTS KALE KEEL KEGS KELP KENS KERB KEYS KIDS KILL KILN KILO KINK KIPS
KITH KITS KOHL KOOK LABS LACY LADE LADS LAGS LAIN LAME LAMS LANK LAPS LARD LASH LASS LATH LAUD
LAVA LAWS LAYS LAZE LEAS LEEK LEER LEES LEGS LEIS LENT LEST LETS LEVY LEWD LIAR LICE LIDO LIDS
LIED LIEN LIES LIEU LILT LILY LIMN LIMO LIMP LIMY LINT LIPS LIRA LISP LITE LOAM LOBE LOBS LOCH
LOCI LOCO LODE LOGE LOGO LOGS LOIN LOLL LONE LOON LOOS LOOT LOPE LOPS LORE LORN LOSS LOTH LOTS
LOUT LOWS LUAU LUBE LUFF LUGE LUGS LULL LURK LUSH LUST LUTE LYNX LYRE MACE MACH MAGE MAGI MAIM
MALE MALT MAMA MANS MAPS MARS MART MASS MATH MATS MAUL MAWS MAXI MAYO MEAD MEGA MELD MEME MEMO
MEOW MERE MESA MESH METE MEWL MEWS MICA MICS MIEN MIFF MIKE MIME MINI MINK MINX MIRE MISO MITE
MOAN MOBS MOCK MODE MODS MOJO MOLD MOLL MOLT MOMS MONK MONO MOOS MOOT MOPE MOPS MORN MOSH MOTE
MOWN MOWS MUCK MUDS MUFF MUGS MULL MUMS MUON MURK MUSE MUSH MUSK MUSS MUTE MUTT MYTH NAAN NABS
NADA NAFF NAGS NAIF NAPE NAPS NARY NAVE NAYS NEON NERD NESS NETS NIBS NICK NIGH NIPS NITS NOCK
NODE NODS NOGS NOPE NORM NOSH NOSY NOUN NOUS NOVA NUBS NUDE NUKE NULL NUMB NUNS NUTS OAFS OAKS
OAKY OARS OATS OBIT OBOE ODDS ODES ODOR OGEE OGLE OGRE OHMS OILS OILY OINK OKAY OKRA OLEO OMEN
OMIT ONES ONTO ONUS ONYX OOPS OOZE OOZY OPAL OPTS OPUS ORAL ORBS ORCA ORCS ORES ORZO OUCH OURS
OUST OUTS OUZO OWED OWES OWLS OWNS OXEN PACT PADS PALL PALS PANG PANS PAPA PAPS PARA PARE PARS
PATE PATS PAWN PAWS PAYS PEAL PEAS PEAT PECS PEED PEEK PEER PEES PEGS PELT PEND PENS PENT PEON
PEPS PERK PERM PERT PESO PETS PEWS PHEW PICA PICS PIED PIES PIGS PING PINS PIPS PITA PITH PITS
PIXY PLEA PLEB PLED PLIE PLOD PLOP PLOW PLOY POCK PODS POKY POLL POLO POLY POMP PONG POOP POPE
POPS PORE POSY POTS POUT POXY PRAM PREP PREY PRIG PRIM PROD PROF PROM PROS PROW PUBS PUCE PUCK
PUGS PUKE PULP PUMA PUNK PUNS PUNT PUNY PUPA PUPS PURL PUSS PUTS PUTT PYRE PYRO QATS QUAD QUAY
QUID QUIP RACY RADS RAGS RAID RAJA RAMS RANT RAPS RAPT RASH RASP RATS RAVE RAYS RAZE RAZZ REAM
REAP REAR REDO REDS REEK REFS REIN RELY REND REPS REVS RIAL RIBS RICK RIDS RIFE RIFF RIFT RIGS
RILE RILL RIME RIMS RIND RIOT RIPS RITE RITZ ROAN ROBS RODS ROES ROIL ROMP ROOD ROOK ROPY ROTA
ROTE ROTS ROUT ROUX ROVE ROWS RUBE RUBS RUCK RUED RUES RUFF RUGS RUIN RUMP RUMS RUNE RUNS RUNT
RUSE RUSK RUTS RYES SACS SAGA SAGO SAGS SAKE SAKI SANE SANS SAPS SARI SASH SASS SATE SAWN SAWS
SAYS SCAB SCAD SCAM SCAN SCAT SCOW SCUD SCUM SEAR SEAS SECS SECT SEEN SEEP SEER SEES SEMI SERE
SERF SETS SEWN SEWS SEXY SHAD SHAG SHAH SHAM SHIM SHIV SHOD SHOO SHUN SIFT SILL SILO SILT SIMS
SINE SINS SIPS SIRE SIRS SITS SKEW SKIM SKIS SKIT SKUA SLAG SLAP SLAT SLAW SLAY SLEW SLIT SLOB
SLOE SLOG SLOP SLUE SLUM SLUR SMOG SMUG SMUT SNAG SNIP SNIT SNOB SNOT SNUB SOBS SODS SOLE SOLO
SOLS SONS SOOT SOPS SOTS SOUL SOWN SOWS SOYA SPAM SPAN SPAR SPAS SPAT SPAY SPEC SPED SPEW SPIT
SPIV SPRY SPUD SPUR STAB STAG STAT STET STOW STUB STUD STUN STYE SUBS SUDS SUED SUES SUET SULK
SUMO SUMP SUMS SUNK SUNS SUPS SURF SWAB SWAG SWAM SWAT SWIG SWOT SWUM SYNC TABS TABU TACK TACO
TACT TADS TAGS TALC TAMP TAMS TANG TANS TAPS TARE TARN TARO TARP TARS TART TATS TAUS TAUT TAXI
TEAK TEAL TEAS TEAT TECH TEED TEEM TEEN TEES TELE TENS TERN THEE THOU THRU THUD THUG THUS TICS
TIED TIER TIES TIFF TIKE TIKI TILL TINE TING TINS TINT TIPS TOCK TOED TOES TOFU TOGA TOGS TOIL
TOKE TOLL TOMB TOME TOMS TONG TONS TOON TOOT TOPE TOPS TORS TORT TOTE TOTS TOUT TOWS TOYS TRAD
TRAM TREK TREY TRIG TRIO TROD TROY TRUG TSAR TUBS TUFF TUFT TUGS TUNS TURF TUSH TUTS TUTU TWAS
TWEE TWIT TWOS TYKE TYPO TYRE TYRO UMPS UNDO UNTO UREA URGE URNS USED USES VAIN VALE VAMP VANE
VANS VAPE VARY VATS VEAL VEER VEND VENT VERB VETO VETS VIAL VIBE VICE VIED VIES VILE VIOL VISA
VISE VIVA VOID VOLE VOLT VOWS WACK WADI WADS WAFT WAGS WAIF WAIL WAIN WANE WARD WARE WARP WARS
WART WARY WASP WATT WAVY WAXY WAYS WEAL WEAN WEBS WEDS WEEP WEFT WEIR WELD WELT WEND WENS WEPT
WERT WETS WHAM WHEE WHET WHEW WHEY WHIM WHIR WHIT WHIZ WHOA WHOM WHOP WHUP WICK WIGS WIKI WILE
WILT WILY WIMP WINO WINS WIRY WISP WITS WOAD WOES WOKS WOMB WONK WONT WOOS WOVE WOWS WRIT YAKS
YAMS YANK YAPS YAWL YAWS YEAH YEAS YENS YETI YEWS YIPS YOGA YOGI YOKE YORE YOWL YUAN YUCK YULE
YURT ZAGS ZANY ZAPS ZEAL ZEBU ZEDS ZETA ZIGS ZINC ZING ZIPS ZITI ZITS ZOOM ZOOS

ABACK ABASE ABASH ABATE ABBEY ABBOT ABETS ABHOR ABIDE ABLER ABODE ABORT ABOVE ABUSE ABUTS ABUZZ
ABYSS ACHED ACHES ACIDS ACMES ACRES ACRID ACTED ACUTE ADAGE ADAPT ADDED ADDER ADDLE ADEPT ADIEU
ADMIN ADMIT ADOBE ADOPT ADORN ADULT AEGIS AEONS AFFIX AFIRE AFOOT AFOUL AFROS AGAPE AGATE AGAVE
AGENT AGILE AGING AGLOW AGONY AGUES AHEAD AIDED AIDES AILED AIMED AIRED AISLE ALDER ALGAE ALIAS
ALIBI ALIEN ALIGN ALLAY ALLEY ALLOT ALLOW ALLOY ALOES ALOFT ALOHA ALOOF ALOUD ALPHA ALTAR ALTER
ALTOS ALUMS AMASS AMAZE AMBLE AMEND AMENS AMINO AMISS AMITY AMONG AMPLE AMPLY AMUSE ANGER ANGRY
ANGST ANIME ANISE ANKHS ANNAL ANNEX ANNOY ANNUL ANODE ANTIC ANTSY ANVIL AORTA APACE APART APHID
APING APPLY APTLY AQUAS ARBOR ARCED ARDOR AREAS ARENA ARGON ARGOT ARGUE ARIAS ARISE ARITY ARMED
ARMOR AROMA AROSE ARRAY ARSON ARTSY ASCOT ASHED ASHEN ASHES ASIDE ASKED ASKEW ASPEN ASPIC ASSAY
ASSET ASTER ASTIR ATLAS ATOLL ATOMS ATONE AUDIO AUDIT AUGER AUGHT AUGUR AUNTS AURAL AURAS AUTOS
AVAIL AVAST AVERS AVERT AVIAN AVOID AVOWS AWAIT AWARE AWASH AWFUL AWING AWOKE AXIAL AXING AXIOM
AXLES AZURE BAAED BABES BACKS BADDY BADLY BAGGY BAILS BAITS BAKED BAKES BALED BALER BALES BALKS
BALKY BALLS BALMS BALMY BALSA BANAL BANDS BANDY BANES BANGS BANJO BANKS BARBS BARDS BARED BARER
BARES BARFS BARGE BARKS BARMY BARNS BARON BASAL BASED BASER BASES BASIC BASIL BASIS BASKS BASTE
BATCH BATED BATES BATHE BATHS BATIK BATON BATTY BAWDS BAWDY BAWLS BAYED BAYOU BEADS BEADY BEAKS
BEAMS BEANS BEARS BEATS BEAUS BEAUT BECKS BEECH BEEFS BEEFY BEEPS BEERS BEERY BEETS BEFIT BEGAN
BEGAT BEGET BEGOT BEGUN BEIGE BEING BELAY BELCH BELIE BELLE BELLS BELTS BENDS BERET BERGS BERMS
BERTH BERYL BESET BESTS BETAS BEVEL BEZEL BIBLE BICEP BIDDY BIDED BIDES BIDET BIERS BIFFS BIGOT
BIKED BIKER BIKES BILGE BILKS BILLS BINDS BINGE BINGO BIOME BIPED BIRDS BIRTH BISON BITER BITES
BITTY BLABS BLAME BLAND BLARE BLAST BLEAK BLEAT BLEED BLEEP BLESS BLIMP BLIND BLING BLIPS BLISS
BLITZ BLOAT BLOBS BLOCS BLOGS BLOKE BLOND BLOOD BLOTS BLOWN BLOWS BLOWY BLUED BLUER BLUES BLUFF
BLUNT BLURB BLURS BLURT BOARS BOATS BOBBY BODED BODES BOGEY BOGGY BOGUS BOILS BOING BOLAS BOLLS
BOLTS BOMBS BONDS BONED BONES BONEY BONGO BONGS BONKS BONNY BOOED BOOKS BOOMS BOONS BOORS BOOST
BOOTH BOOTY BOOZE BORAX BORED BORER BORES BORNE BORON BOSOM BOSSY BOSUN BOTCH BOUGH BOULE BOUTS
BOWED BOWEL BOWER BOWLS BOXED BOXER BOXES BOZOS BRACE BRACT BRADS BRAGS BRAID BRASH BRATS BRAVO
BRAWL BRAWN BRAYS BREAM BREED BREWS BRIAR BRIBE BRIEF BRIER BRIES BRIGS BRIMS BRINE BRINK BRINY
BROIL BROKE BRONC BROOD BROWS BRUNT BRUTE BUCKS BUDDY BUDGE BUFFS BUGGY BUGLE BUILT BULBS BULGE
BULKS BULKY BULLS BULLY BUMPS BUMPY BUNGS BUNKS BUNTS BUOYS BURGS BURLS BURLY BURNS BURNT BURPS
BURRO BURRS BUSED BUSES BUSHY BUSTS BUTCH BUTTE BUTTS BUXOM BUYER BYLAW BYTES BYWAY CABAL CABBY
CACAO CACHE CACTI CADDY CADET CADGE CADRE CAFES CAGED CAGES CAGEY CAIRN CAKED CAKES CALLS CALMS
CAMEO CAMPS CANED CANES CANNY CANON CANTO CAPED CAPER CAPES CAPON CARAT CARBS CARDS CARED CARER
CARES CARET CARPS CARTS CASED CASES CASKS CASTE CASTS CATER CATTY CAULK CAUSE CAVED CAVES CAVIL
CAWED CEASE CEDED CEDES CELLO CELLS CENTS CHADS CHAFE CHAFF CHAIS CHAMP CHANT CHAOS CHAPS CHARD
CHARS CHARY CHASM CHATS CHEAT CHEEP CHEFS CHEWS CHEWY CHIDE CHILI CHIMP CHINE CHINO CHINS CHIPS
CHIRP CHITS CHIVE CHOCK CHOKE CHOMP CHOPS CHORD CHORE CHOSE CHOWS CHUBS CHUCK CHUGS CHUMP CHUMS
CHURL CHURN CHUTE CIGAR CINCH CIRCA CIRRI CITED CITES CIVET CIVIC CIVIL CIVVY CLACK CLAIM CLAMP
CLAMS CLANG CLANK CLANS CLAPS CLASH CLAWS CLAYS CLEAT CLEFS CLEFT CLERK CLIME CLING CLINK CLIPS
CLODS CLOGS CLOMP CLONE CLOPS CLOTS CLOUT CLOVE CLUBS CLUCK CLUED CLUES CLUMP CLUNG CLUNK COALS
COATS COBRA COCKY CODAS CODED CODER CODES COEDS COIFS COILS COINS COKES COLAS COLDS COLIC COLON
COLOR COLTS COMAS COMBO COMBS COMER COMES COMFY COMMA CONCH CONDO CONED CONES CONGA CONIC CONKS
COOED COOKS COOLS COOPS COOTS COPED COPES COPSE CORDS CORED CORER CORES CORGI CORKS CORNS CORNY
CORPS COSTS COTES COUGH COULD COUPE COUPS COVEN COVES COVET COVEY COWED COWER COWLS COYLY CRABS
CRAGS CRAMP CRAMS CRANK CRAPE CRASS CRAVE CRAWS CRAZE CRAZY CREAK CREDO CREED CREEL CREME CREPE
CREPT CRESS CREWS CRIBS CRICK CRIED CRIER CRIES CRIME CRIMP CROAK CROCK CRONE CRONY CROOK CROON
CROPS CROUP CROWS CRUDE CRUDS CRUEL CRUET CRUSH CRYPT CUBBY CUBED CUBES CUBIC CUBIT CUFFS CULLS
CULTS CUMIN CUPID CURBS CURDS CURED CURES CURIO CURLS CURRY CURSE CURVY CUSHY CUSPS CUTER CUTIE
CYCLE CYNIC CYSTS CZARS DADDY DALES DALLY DAMES DAMNS DAMPS DANDY DARED DARES DARNS DARTS DATED
DATES DATUM DAUBS DAUNT DAWNS DAZED DAZES DEALS DEALT DEANS DEARS DEATH DEBAR DEBIT DEBTS DEBUG
DEBUT DECAF DECAL DECAY DECKS DECOR DECOY DECRY DEEDS DEEMS DEFER DEIFY DEIGN DEITY DELAY DELIS
DELLS DELTA DELVE DEMON DEMOS DEMUR DENIM DENSE DENTS DEPOT DEPTH DERBY DESKS DETER DETOX DEUCE
DEVIL DHOWS DIALS DICED DICER DICEY DIETS DIGIT DIKES DILLS DIMES DIMLY DINAR DINED DINES DINGO
DINGS DINGY DINKS DINKY DINTS DIODE DIPPY DIRER DIRGE DIRTY DISCO DISCS DISHY DISKS DITTO DITTY
DIVAN DIVAS DIVED DIVER DIVES DIVOT DOCKS DODGY DODOS DOFFS DOGGY DOGMA DOILY DOING DOJOS DOLED
DOLES DOLLS DOLLY DOLTS DOMED DOMES DONOR DONUT DOOMS DOORS DOOZY DOPED DOPES DOPEY DORKS DORKY
DORMS DOSED DOSES DOTED DOTES DOTTY DOUBT DOUSE DOVES DOWDY DOWEL DOWNS DOWNY DOWRY DOWSE DOZED
DOZER DOZES DRABS DRAFT DRAGS DRAKE DRAMS DRANK DRAPE DRAWL DRAWN DRAWS DRAYS DREAD DREAR DREGS
DREYS DRIED DRIER DRIES DRIPS DROID DROLL DRONE DROOL DROOP DROPS DROSS DROVE DROWN DRUBS DRUGS
DRUID DRUMS DRUNK DRYAD DRYER DRYLY DUALS DUCAL DUCAT DUCHY DUCKS DUCKY DUCTS DUDES DUELS DUETS
DUFFS DUKES DULLY DUMMY DUMPS DUMPY DUNCE DUNES DUNKS DUPED DUPES DUSKY DUSTS DUSTY DUVET DWARF
DWEEB DWELL DWELT DYADS DYERS DYING EARED EARLS EARNS EASED EASEL EASES EATEN EATER EAVES EBBED
EBONY ECLAT EDEMA EDGED EDGER EDGES EDICT EDIFY EDITS EERIE EGGED EGRET EIDER EJECT EKING ELAND
ELATE ELDER ELECT ELEGY ELFIN ELIDE ELITE ELOPE ELUDE ELVES EMAIL EMBED EMCEE EMEND EMERY EMIRS
EMITS EMOJI EMOTE ENACT ENDED ENDOW ENEMA ENEMY ENNUI ENSUE ENTRY ENVOY EPEES EPICS EPOCH EPOXY
EQUIP ERASE ERECT ERODE ERRED ERROR ERUPT ESSAY ESTER ETHER ETHIC ETHOS ETUDE EUROS EVADE EVENS
EVERY EVICT EVILS EVOKE EWERS EXACT EXALT EXAMS EXCEL EXECS EXERT EXILE EXIST EXITS EXPAT EXPEL
EXPOS EXTOL EXUDE EXULT FACED FACES FACET FACTS FADED FADES FAERY FAILS FAIRS FAITH FAKED FAKER
FAKES FALLS FALSE FAMED FANGS FARCE FARED FARES FARMS FASTS FATAL FATED FATES FATLY FATTY FAULT
FAUNA FAUNS FAVOR FAWNS FAXED FAXES FAZED FAZES FEARS FEATS FEEDS FEELS FEIGN FEINT FELLA FELLS
FELON FELTS FEMUR FENDS FERAL FERNS FESTS FETAL FETAS FETED FETES FETID FETUS FEUDS FEVER FEWER
FIATS FIBER FIBRE FIEFS FIEND FIERY FIFES FIFTH FIFTY FIGHT FILCH FILED FILER FILES FILET FILLS
FILLY FILMS FILMY FILTH FINDS FINED FINER FINES FINKS FIRED FIRES FIRMS FIRTH FISHY FISTS FITLY
FIVER FIVES FIXED FIXER FIXES FIZZY FJORD FLABS FLACK FLAGS FLAIL FLAIR FLAKY FLANK FLANS FLAPS
FLARE FLATS FLAWS FLAYS FLEAS FLECK FLEES FLESH FLICK FLIER FLIES FLING FLINT FLIPS FLIRT FLITS
FLOES FLOGS FLOPS FLORA FLOSS FLOUT FLOWN FLOWS FLUBS FLUES FLUID FLUKE FLUME FLUNG FLUNK FLUSH
FLUTY FLYER FOALS FOAMS FOAMY FOCAL FOCUS FOGEY FOILS FOIST FOLDS FOLIO FOLKS FOLLY FONTS FOODS
FOOLS FOOTS FORAY FORDS FORGO FORKS FORMS FORTE FORTH FORTS FORTY FORUM FOULS FOUNT FOURS FOWLS
FOXED FOXES FOYER FRAIL FRANC FRANK FRATS FRAUD FRAYS FREAK FREED FREER FREES FRETS FRIAR FRIED
FRIES FRILL FRISK FRIZZ FROCK FROGS FROND FROTH FROZE FRUMP FRYER FUELS FUGUE FULLY FUMED FUMES
FUNDS FUNGI FUNKS FUNKY FURLS FUROR FURZE FUSED FUSES FUSSY FUSTY FUTON GABBY GABLE GAFFE GAFFS
GAILY GAINS GAITS GALAS GALES GALLS GAMED GAMER GAMES GAMEY GAMMA GAMUT GANGS GAPED GAPES GAPPY
GARBS GASES GASPS GASSY GATED GATES GATOR GAUDY GAUGE GAUNT GAUZE GAVEL GAWKS GAWKY GAWPS GAZED
GAZER GAZES GEARS GECKO GEEKS GEEKY GEESE GENES GENIE GENRE GENTS GENUS GEODE GERMS GHOST GHOUL
GIBES GIDDY GIFTS GILDS GILLS GILTS GIMME GIRDS GIRLS GIRLY GIRTH GISMO GISTS GIVEN GIVER GIVES
GIZMO GLADE GLAND GLARE GLARY GLAZE GLEAN GLENS GLINT GLITZ GLOAT GLOBS GLOOM GLOPS GLORY GLOSS
GLOWS GLUED GLUES GLUEY GLUGS GLUTS GLYPH GNARL GNASH GNATS GNAWS GNOME GOADS GOALS GOATS GODLY
GOFER GOING GOLDS GOLEM GOLFS GOLLY GONER GONGS GOODS GOODY GOOEY GOOFS GOOFY GOONS GOOPS GORED
GORES GORGE GORSE GOTHS GOUDA GOUGE GOURD GOUTS GOUTY GOWNS GRABS GRADS GRAFT GRAIL GRAMS GRANT
GRAPH GRASP GRAVE GRAYS GRAZE GREBE GREED GREYS GRIDS GRIEF GRIFT GRIME GRIMY GRIND GRINS GRIPE
GRIPS GRIST GRITS GROAN GROAT GRODY GROIN GROPE GROSS GROUT GROWN GROWS GRUBS GRUEL GRUFF GRUMP
GRUNT GUAVA GUILD GUILE GUILT GUISE GULCH GULFS GULLS GULLY GULPS GUMBO GUMMY GUNKY GUPPY GURUS
GUSHY GUSTO GUSTS GUSTY GUTSY GYRES GYROS HACKS HAFTS HAIKU HAILS HAIRS HAIRY HAKES HALAL HALLS
HALOS HALTS HALVE HAMMY HANDS HANGS HANKS HANKY HARDY HAREM HARES HARKS HARMS HARPS HARPY HARRY
HARSH HARTS HASTE HASTY HATED HATER HATES HAULS HAUNT HAUTE HAVEN HAVES HAVOC HAWKS HAZED HAZEL
HAZES HEADS HEADY HEALS HEAPS HEARD HEARS HEATH HEATS HEAVE HEEDS HEELS HEFTS HEFTY HEIRS HEIST
HELIX HELLS HELMS HELPS HEMPS HEMPY HENCE HENNA HERBS HERDS HERTZ HEWED HEWER HEXED HEXES HICKS
HIDER HIDES HIGHS HIKED HIKER HIKES HILLS HILLY HILTS HINDS HINTS HIPPO HIPPY HIRED HIRES HITCH
HIVED HIVES HOAGY HOARD HOARY HOBOS HOCKS HOIST HOKEY HOKUM HOLDS HOLED HOLES HOLEY HOMED HOMER
HOMES HOMEY HOMIE HONED HONES HONKS HONOR HOOCH HOODS HOOEY HOOFS HOOKS HOOKY HOOPS HOOTS HOPED
HOPES HORDE HORNS HORSY HOSED HOSES HOSTS HOTLY HOURS HOVEL HOVER HOWDY HOWLS HUBBY HUFFS HUFFY
HUGER HULAS HULKS HULLS HUMID HUMOR HUMPH HUMPS HUMPY HUMUS HUNCH HUNKS HUNKY HUNTS HURLS HURTS
HUSKS HUSKY HUTCH HYDRA HYENA HYMNS HYPED HYPER HYPES IAMBS ICIER ICILY ICING ICONS IDEAL IDEAS
IDIOM IDIOT IDLED IDLER IDLES IDOLS IDYLL IMAGE IMBUE IMPEL IMPLY INANE INAPT INBOX INCUR INDEX
INDIE INEPT INERT INFER INFOS INGOT INKED INLAY INLET INNER INPUT INSET INTER INTRO INURE IOTAS
IRATE IRKED IRONS IRONY ISLES ISLET ISSUE ITCHY ITEMS IVIED IVIES JACKS JADED JADES JAILS JAMBS
JAPES JAUNT JAWED JAZZY JEANS JEEPS JEERS JERKS JERKY JESTS JETTY JIBED JIBES JIFFY JILTS JIVED
JIVES JOCKS JOINS JOINT JOIST JOKED JOKER JOKES JOKEY JOLTS JOULE JOUST JOWLS JOWLY JUICY JUKES
JULEP JUMBO JUMPS JUMPY JUNCO JUNKS JUNKY JUNTA JUROR KABOB KALES KAPPA KAPUT KARAT KARMA KAZOO
KEBAB KEELS KEENS KEEPS KERBS KETCH KEYED KHAKI KICKS KICKY KIDDO KIDDY KILLS KILNS KILOS KILTS
KINDS KINGS KINKS KINKY KIOSK KITED KITES KIWIS KLUTZ KNACK KNAVE KNEAD KNEED KNEES KNELL KNELT
KNITS KNOBS KNOLL KNOTS KNOWN KNOWS KOOKS KOOKY KRILL KUDOS KUDZU LABOR LACED LACES LACKS LADEN
LADES LAGER LAIRD LAIRS LAITY LAKER LAKES LAMBS LAMED LAMER LAMES LAMPS LANAI LANCE LANDS LANES
LANKY LAPEL LAPSE LARCH LARDS LARDY LARGO LARKS LARVA LASER LASSO LASTS LATCH LATEX LATHE LATTE
LAUDS LAWNS LAXLY LAZED LAZES LEACH LEADS LEAFS LEAFY LEAKS LEAKY LEANS LEANT LEAPS LEAPT LEASE
LEECH LEEKS LEERS LEERY LEFTS LEFTY LEGAL LEGGY LEGIT LEMUR LENDS LEPER LETUP LEVEE LEVER LIARS
LIBEL LICKS LIDOS LIEGE LIENS LIFER LIFTS LIKED LIKEN LIKES LILTS LIMBO LIMBS LIMED LIMES LIMIT
LIMOS LIMPS LINED LINER LINES LINGO LINKS LINTS LIONS LIPID LIPPY LIRAS LISPS LISTS LITER LITHE
LITRE LIVED LIVEN LIVER LIVES LIVID LOADS LOAMS LOAMY LOANS LOATH LOBBY LOBED LOBES LOCHS LOCKS
LOCUS LODES LOFTS LOFTY LOGIC LOGIN LOGOS LOINS LOLLS LONER LONGS LOOKS LOOMS LOONS LOONY LOOPS
LOOPY LOOTS LOPED LOPES LORDS LORES LORRY LOSER LOSES LOSSY LOTTO LOTUS LOUSE LOUSY LOUTS LOVED
LOVER LOVES LOWED LOWER LOWLY LUAUS LUBES LUCID LUCRE LUFFS LUGES LULLS LUMEN LUMPS LUMPY LUNAR
LUNGE LUNGS LUPIN LURCH LURED LURES LURID LURKS LUSTS LUSTY LUTES LYING LYMPH LYRES LYRIC MACAW
MACES MACHO MACRO MADAM MADLY MAFIA MAGES MAGMA MAIDS MAILS MAIMS MAINS MAIZE MAJOR MAKER MAKES
MALES MALLS MALTS MALTY MAMAS MAMBA MAMBO MANED MANES MANGA MANGE MANGY MANIA MANIC MANKY MANLY
MANNA MANOR MANSE MARES MARKS MARRY MARTS MASKS MASON MASTS MATED MATES MATEY MATHS MATTE MATZO
MAULS MAUVE MAVEN MAXED MAXES MAXIM MAZES MEADS MEALS MEALY MEANS MEANT MEANY MEATS MEATY MECCA
MEDIA MEDIC MEETS MELDS MELEE MELTS MEMES MEMOS MENDS MENUS MEOWS MERCY MERGE MERIT MESAS MESSY
METED METER METES METRE METRO MEWED MEWLS MICRO MIDGE MIDST MIFFS MIKES MILES MILKS MILKY MILLS
MIMED MIMES MIMIC MINCE MINDS MINED MINER MINES MINGY MINIM MINIS MINKS MINOR MINTS MINUS MIRED
MIRES MIRTH MISER MISSY MISTS MITER MITES MITRE MITTS MIXED MIXER MIXES MIXUP MOANS MOATS MOCHA
MOCKS MODAL MODEM MODES MOGUL MOIST MOLAR MOLDS MOLDY MOLES MOLLS MOLTS MOMMY MONKS MOOCH MOODS
MOODY MOOED MOONS MOORS MOOTS MOPED MOPES MOPEY MORAL MORAY MOREL MORNS MORON MORPH MOSEY MOSSY
MOTEL MOTES MOTHS MOTIF MOTTO MOULD MOULT MOURN MOUSY MOVED MOVER MOVES MOWED MOWER MOXIE MUCKS
MUCKY MUCUS MUFFS MUGGY MULCH MULES MULLS MULTI MUMMY MUNCH MUONS MURAL MURKY MUSED MUSER MUSES
MUSHY MUSKS MUSKY MUSTS MUSTY MUTED MUTES MUTTS MYRRH MYTHS NABOB NACHO NADIR NAIAD NAILS NAIVE
NAKED NAMED NAMES NANNY NAPES NAPPY NASAL NASTY NATAL NATTY NAVAL NAVEL NAVES NEARS NECKS NEEDS
NEEDY NEIGH NEONS NERDS NERDY NERVE NERVY NESTS NEWEL NEWER NEWLY NEWSY NEWTS NEXUS NICER NICHE
NICKS NIECE NIFTY NINES NINJA NINNY NINTH NIPPY NITTY NIXED NOBLY NOCKS NODAL NODES NOISY NOMAD
NONCE NOOKS NOONS NOOSE NORMS NOSED NOSES NOSEY NOTCH NOTED NOTES NOUNS NOVAS NUBBY NUDES NUDGE
NUKES NULLS NUMBS NUTSO NUTTY NYLON NYMPH OAKEN OARED OASES OASIS OATEN OATHS OBESE OBEYS OBOES
OCCUR OCHER OCHRE OCTAL OCTET ODDER ODDLY ODIUM ODORS ODOUR OFFAL OGLED OGLES OGRES OHMIC OILED
OILER OINKS OKAPI OKAYS OKRAS OLDEN OLDER OLDIE OMEGA OMENS OMITS ONSET OOMPH OOZED OOZES OPALS
OPENS OPERA OPINE OPIUM OPTED OPTIC ORALS ORATE ORCAS ORGAN OSIER OUGHT OUSTS OUTDO OUTED OUTER
OVALS OVARY OVATE OVENS OVERS OVERT OVINE OVOID OWING OWLET OWNED OXBOW OXIDE OZONE PACED PACER
PACES PACEY PACKS PACTS PADDY PADRE PAEAN PAGAN PAGED PAGER PAGES PAILS PAINS PAIRS PALED PALER
PALES PALLS PALMS PALSY PANES PANGS PANIC PANSY PANTS PAPAL PAPAS PARED PARES PARKA PARKS PARRY
PARSE PARTS PASSE PASTS PASTY PATES PATHS PATIO PATSY PATTY PAVED PAVER PAVES PAWED PAWNS PAYEE
PAYER PEAKS PEAKY PEALS PEARS PEATS PEATY PECAN PECKS PEEKS PEELS PEEPS PEERS PEEVE PELTS PENAL
PENCE PENDS PENNE PEONS PEONY PEPPY PERIL PERKS PERKY PERMS PESKY PESOS PESTO PESTS PETER PETTY
PEWEE PHASE PHIAL PHLOX PHONY PICAS PICKS PICKY PIERS PIETY PIGGY PIKES PILAF PILED PILES PILLS
PINED PINES PINEY PINGS PINKS PINKY PINTO PINTS PINUP PIOUS PIPED PIPER PIPES PIPIT PIQUE PITAS
PITHS PITHY PITON PIVOT PIXEL PIXIE PLAID PLAIT PLANS PLAYS PLAZA PLEAD PLEAS PLEAT PLEBS PLIED
PLIER PLIES PLINK PLODS PLONK PLOPS PLOTS PLOWS PLOYS PLUGS PLUMB PLUME PLUMS PLUMY PLUNK PLUSH
POACH POCKS PODGY POEMS POESY POETS POISE POKED POKER POKES POKEY POLED POLER POLES POLIO POLKA
POLLS POLOS POLYP PONDS POOLS POOPS POPES POPPY POPUP PORED PORES PORKY PORTS POSED POSER POSES
POSIT POSSE POSTS POTTY POURS POUTS POUTY PRAMS PRANK PRATE PRAWN PRAYS PREEN PREPS PREYS PRICK
PRIED PRIES PRIGS PRIMA PRIME PRIMP PRIOR PRISE PRISM PRIVY PROBE PRODS PROFS PROMO PROMS PRONE
PRONG PROOF PROPS PROSE PROSY PROVE PROWS PROXY PRUDE PRUNE PSALM PSYCH PUCKS PUDGY PUFFS PUFFY
PUKES PULLS PULPS PULPY PULSE PUMAS PUMPS PUNCH PUNKS PUNKY PUNTS PUPAE PUPAS PUPIL PUREE PURER
PURGE PURLS PURRS PUSHY PUTTS PUTTY PYGMY PYLON PYRES QUACK QUADS QUAFF QUAIL QUAKE QUALM QUARK
QUART QUASH QUASI QUAYS QUEER QUELL QUERY QUEUE QUIDS QUIFF QUILL QUIPS QUIRK QUITS QUOTA QUOTE
QUOTH RABBI RABID RACED RACER RACES RACKS RADAR RADII RADIX RADON RAFTS RAGED RAGES RAIDS RAILS
RAINS RAINY RAJAH RAKED RAKES RALLY RAMEN RAMPS RANDY RANGY RANKS RANTS RAPID RARER RASPS RASPY
RATED RATES RATIO RATTY RAVED RAVEL RAVER RAVES RAWER RAWLY RAYON RAZED RAZES RAZOR REACT READS
REALM REAMS REAPS REARM REARS REBAR REBEL REBID REBUS REBUT RECAP RECUR RECUT REDID REDOX REEDS
REEDY REEFS REEKS REELS REFER REFIT REFRY REGAL REGEX REHAB REIGN REINS RELAY RELIC RELIT REMIT
REMIX RENAL RENDS RENEW RENTS REPAY REPEL RERAN RERUN RESAT RESET RESIN RESIT RESTS RETAG RETCH
RETIE RETRO RETRY REUSE REVEL REVUE REWED RHEUM RHINO RICED RICER RICKS RIDES RIFFS RIFLE RIFTS
RIGID RIGOR RILED RILES RILLS RIMES RINDS RINGS RINKS RIOTS RIPEN RIPER RISEN RISER RISES RISKS
RISKY RITES RITZY RIVAL RIVEN RIVET ROACH ROADS ROAMS ROANS ROARS ROBED ROBES ROCKS RODEO ROGER
ROGUE ROILS ROLES ROLLS ROMAN ROMPS RONDO ROODS ROOFS ROOKS ROOMS ROOMY ROOST ROOTS ROPED ROPER
ROPES ROSES ROSIN ROTAS ROTOR ROUGE ROUGH ROUSE ROUST ROUTS ROVED ROVER ROVES ROWAN ROWDY ROWED
ROWER RUBES RUBLE RUCKS RUDDY RUDER RUFFS RUGBY RUING RUINS RULED RULES RUMBA RUMMY RUMOR RUMPS
RUNES RUNGS RUNIC RUNNY RUNTS RUNTY RUPEE RURAL RUSES RUSKS RUSTS RUSTY SABER SABLE SABRE SACKS
SADLY SAFER SAFES SAGAS SAGER SAGES SAGGY SAGOS SAILS SAINT SAKES SALES SALLY SALON SALSA SALTS
SALTY SALVE SALVO SAMBA SANDS SANER SAPPY SARGE SARIS SASSY SATAY SATED SATES SATIN SATYR SAUCY
SAUNA SAUTE SAVED SAVER SAVES SAVOR SAVVY SAWED SAXES SCABS SCADS SCALD SCALP SCALY SCAMP SCAMS
SCANS SCANT SCARE SCARP SCARS SCARY SCATS SCION SCOFF SCOLD SCONE SCOOT SCOPE SCORN SCOUR SCOWL
SCOWS SCRAM SCREE SCREW SCRIM SCRIP SCRUB SCRUM SCUBA SCUDS SCUFF SCULL SCUMS SEALS SEAMS SEARS
SEATS SECTS SEDAN SEDGE SEEDS SEEDY SEEKS SEEMS SEEPS SEERS SEGUE SEIZE SELLS SEMIS SENDS SEPIA
SERFS SERGE SERIF SERUM SERVO SETUP SEVER SEWED SEWER SEXES SHACK SHADS SHADY SHAFT SHAHS SHAKY
SHALE SHALL SHALT SHAME SHAMS SHANK SHARD SHAVE SHEAF SHEAR SHEDS SHEEN SHEER SHEIK SHIED SHIER
SHIES SHIFT SHILL SHIMS SHINS SHIPS SHIRE SHIRK SHIVS SHOAL SHOCK SHOED SHOES SHONE SHOOK SHOOS
SHOOT SHOPS SHORN SHOTS SHOVE SHOWN SHOWS SHOWY SHRED SHREW SHRUG SHUCK SHUNS SHUNT SHUSH SHUTS
SHYER SHYLY SIDED SIDES SIDLE SIEGE SIEVE SIFTS SIGHS SIGMA SIGNS SILKS SILKY SILLS SILOS SILTS
SILTY SINCE SINES SINEW SINGE SINGS SINKS SINUS SIRED SIREN SIRES SISAL SISSY SITAR SITED SITES
SIXES SIXTH SIXTY SIZED SIZER SIZES SKEIN SKEWS SKIDS SKIED SKIER SKIES SKIFF SKIMP SKIMS SKINK
SKINS SKINT SKIPS SKITS SKUAS SKULK SKULL SKUNK SLABS SLACK SLAGS SLAIN SLAKE SLAMS SLANG SLANT
SLAPS SLASH SLATS SLATY SLAVE SLAWS SLAYS SLEDS SLEEK SLEPT SLEWS SLICK SLIME SLIMS SLIMY SLING
SLINK SLIPS SLITS SLOBS SLOES SLOGS SLOOP SLOPS SLOSH SLOTH SLOTS SLOWS SLUES SLUGS SLUMP SLUMS
SLUNG SLUNK SLURP SLURS SLYER SLYLY SMACK SMARM SMASH SMEAR SMELT SMIRK SMITE SMITH SMOCK SMOGS
SMOKY SMOTE SMUTS SNAFU SNAGS SNAKY SNAPS SNARE SNARF SNARK SNARL SNEER SNIDE SNIPE SNIPS SNITS
SNOBS SNOOD SNOOP SNOOT SNORT SNOTS SNOWS SNUBS SNUCK SNUFF SOAKS SOAPS SOAPY SOARS SOBER SOCKS
SODAS SOFAS SOFTY SOGGY SOILS SOLED SOLES SOLOS SONAR SONGS SONIC SONNY SOOTH SOOTS SOOTY SOPPY
SORES SORRY SORTS SOUGH SOULS SOUPS SOUPY SOURS SOUSE SOWED SOWER SPACY SPAMS SPANK SPANS SPARS
SPASM SPATE SPATS SPAWN SPAYS SPEAR SPECK SPECS SPELT SPENT SPEWS SPICY SPIED SPIEL SPIES SPIFF
SPIKE SPIKY SPILT SPINS SPINY SPIRE SPITE SPITS SPLAT SPLAY SPLIT SPOIL SPOKE SPOOF SPOOK SPOOL
SPOOR SPORE SPOTS SPOUT SPRAT SPREE SPRIG SPUDS SPUME SPUNK SPURN SPURS SPURT SQUAB SQUAD SQUAT
SQUIB SQUID STABS STAFF STAGS STAGY STAID STAIN STAKE STALE STALK STALL STANK STAPH STARK STARS
STASH STATE STATS STAVE STAYS STEAD STEAK STEAL STEED STEER STEIN STEMS STEPS STERN STEWS STIFF
STILE STILT STINK STINT STIRS STOAT STOCK STOIC STOKE STOLE STOMP STONY STOOD STOOP STOPS STORK
STOUT STOWS STREP STREW STRIP STROP STRUM STRUT STUBS STUCK STUDS STUDY STUFF STUMP STUNG STUNK
STUNS STUNT STYES STYLE SUAVE SUDSY SUEDE SUING SUITE SUITS SULKS SULKY SULLY SUMAC SUMPS SURER
SURFS SURGE SURLY SUSHI SWABS SWAGS SWAIN SWAMI SWANK SWANS SWAPS SWARD SWARM SWASH SWATH SWATS
SWAYS SWEAR SWEDE SWELL SWEPT SWIGS SWILL SWIMS SWINE SWIPE SWISH SWOON SWOOP SWORD SWORE SWORN
SWOTS SWUNG SYLPH SYNCH SYNCS SYNOD SYNTH SYRUP TABBY TABOO TACIT TACKS TACKY TACOS TAFFY TAILS
TAINT TAKEN TAKER TAKES TALCS TALES TALKS TALLY TALON TAMED TAMER TAMES TAMPS TANGO TANGS TANGY
TANKS TAPED TAPER TAPES TAPIR TARDY TARES TARNS TAROS TAROT TARPS TARRY TARTS TASER TASKS TATER
TATTY TAUNT TAUPE TAWNY TAXED TAXES TAXIS TEAKS TEALS TEAMS TEARS TEARY TEASE TEATS TECHS TECHY
TEDDY TEEMS TEENS TEENY TELLS TEMPO TEMPT TENDS TENET TENON TENOR TENSE TENTH TENTS TEPEE TEPID
TERMS TERNS TERRY TERSE TESTS TESTY TEXTS THAWS THEFT THEIR THEME THERE THESE THETA THIEF THIGH
THINE THINS THIRD THONG THOSE THREW THROB THRUM THUDS THUGS THUMP THYME TIARA TIBIA TICKS TIDAL
TIDED TIDES TIERS TIFFS TIGHT TIKES TILDE TILED TILER TILES TILLS TILTS TIMED TIMES TIMID TINES
TINGE TINGS TINNY TINTS TIPPY TIPSY TIRES TITAN TITCH TITHE TIZZY TOADS TOADY TODDY TOGAS TOILS
TOKER TOKES TOLLS TOMBS TOMES TONAL TONED TONER TONES TONGS TONIC TONNE TOOLS TOONS TOOTS TOPAZ
TOPIC TOQUE TORSO TORTE TORTS TORUS TOTED TOTEM TOTES TOUGH TOURS TOUTS TOWED TOWNS TOWNY TOXIC
TOXIN TOYED TRACT TRAIT TRAMS TRAPS TRASH TRAWL TRAYS TREAD TREED TREES TREKS TREND TRESS TRIAD
TRIAL TRIBE TRICE TRIED TRIER TRIES TRIKE TRILL TRIMS TRIOS TRIPE TRIPS TRITE TROLL TROMP TROOP
TROPE TROTH TROTS TROVE TRUCE TRUER TRUGS TRULY TRUMP TRUSS TRYST TSARS TUBAL TUBAS TUBBY TUBED
TUBER TUBES TUCKS TUFTS TUFTY TULLE TUMMY TUMOR TUNAS TUNED TUNER TUNES TUNIC TUPLE TURBO TURFS
TURFY TURNS TUSKS TUTOR TUTUS TWAIN TWANG TWEAK TWEED TWEEN TWEET TWERP TWIGS TWILL TWINS TWITS
TWIXT TYING TYKES TYPED TYPES TYPOS TYRES UDDER ULCER ULTRA UMAMI UMBER UMBRA UNARM UNARY UNBAR
UNBOX UNCAP UNCUT UNDID UNDUE UNFED UNFIT UNHIP UNIFY UNION UNITE UNITS UNITY UNJAM UNLIT UNMAN
UNMET UNPIN UNSAY UNSET UNTAG UNTIE UNWED UNZIP UPEND UPPED UPSET URBAN URGED URGES URINE USAGE
USERS USHER USING USUAL USURP USURY UTTER UVULA VAGUE VALES VALET VALID VALOR VALVE VAMPS VANES
VAPED VAPES VAPID VAPOR VASES VAULT VAUNT VEERS VEGAN VEILS VEINS VEINY VELDT VENAL VENDS VENOM
VENTS VENUE VERBS VERGE VERSE VERSO VERVE VESTS VETCH VEXED VEXES VIALS VIBES VICAR VICES VIEWS
VIGIL VIGOR VILER VILLA VINED VINES VINEY VINYL VIOLA VIOLS VIPER VIRAL VIREO VIRUS VISAS VISES
VISOR VISTA VITAL VIVID VIXEN VOCAL VODKA VOGUE VOIDS VOILA VOILE VOLES VOLTS VOMIT VOTED VOTER
VOTES VOUCH VOWED VOWEL VYING WACKY WADED WADER WADES WADIS WAFER WAFTS WAGED WAGER WAGES WAIFS
WAILS WAINS WAITS WAIVE WAKED WAKEN WAKER WAKES WALKS WALLS WALTZ WANDS WANED WANES WANLY WANTS
WARDS WARES WARMS WARNS WARPS WARTS WARTY WASPS WASTE WATTS WAVED WAVER WAVES WAXED WAXEN WAXES
WEALD WEALS WEANS WEARS WEARY WEDGE WEDGY WEEDS WEEDY WEEKS WEENY WEEPS WEEPY WEFTS WEIGH WEIRD
WEIRS WELCH WELDS WELLS WELLY WELSH WELTS WENCH WENDS WETLY WHACK WHAMS WHARF WHEAL WHELK WHELM
WHELP WHETS WHICH WHIFF WHIMS WHINE WHINY WHIPS WHIRS WHIST WHITS WHIZZ WHOOP WHOPS WHORL WHOSE
WHOSO WICKS WIDEN WIDER WIDOW WIDTH WIELD WIGHT WIKIS WILES WILLS WILTS WIMPS WIMPY WINCE WINCH
WINDS WINDY WINED WINES WINEY WINGS WINKS WINOS WIPED WIPER WIPES WIRED WIRES WISED WISER WISPS
WISPY WITTY WIVES WOKEN WOLFS WOMBS WOMEN WONKS WONKY WOODS WOODY WOOED WOOER WOOFS WOOLS WOOLY
WOOPS WOOZY WORDS WORDY WORKS WORMS WORMY WORRY WORSE WORST WOULD WOUND WOVEN WOWED WRACK WRAPS
WRATH WREAK WRECK WRENS WREST WRING WRITS WRONG WROTE WRUNG WRYLY XENON YAHOO YANKS YAPPY YARDS
YARNS YAWED YAWLS YAWNS YEARN YEARS YEAST YELLS YELPS YESES YETIS YIELD YIKES YODEL YOGIS YOKED
YOKEL YOKES YOLKS YOLKY YOURS YOWLS YUANS YUCCA YUCKY YULES YUMMY YURTS ZEBUS ZEROS ZESTS ZESTY
ZILCH ZINCS ZINGS ZINGY ZIPPY ZONAL ZONED ZONES ZOOMS
