ACE ACT ADD AGE AGO AID AIM AIR ALL AND ANT ANY APE ARC ARE ARM ART ASH ASK ATE AXE BAD BAG BAN
BAR BAT BAY BED BEE BEG BET BIB BIG BIN BIT BOG BOW BOX BOY BUD BUG BUN BUS BUT BUY CAB CAN CAP
CAR CAT COD COG COT COW CRY CUB CUE CUP CUT DAB DAD DAM DAY DEN DEW DID DIG DIM DIN DIP DOE DOG
DOT DRY DUE DUG DYE EAR EAT EEL EGG ELF ELK ELM EMU END ERA EVE EWE EYE FAN FAR FAT FED FEE FEW
FIG FIN FIR FIT FIX FLY FOE FOG FOR FOX FRY FUN FUR GAP GAS GEL GEM GET GOT GUM GUT GUY HAD HAM
HAS HAT HAY HEM HEN HER HID HIM HIP HIS HIT HOG HOP HOT HOW HUB HUE HUG HUM HUT ICE ICY ILL IMP
INK INN ITS IVY JAB JAM JAR JAW JAY JET JIG JOB JOG JOY JUG KEG KEY KID KIT LAB LAD LAP LAW LAY
LED LEG LET LID LIE LIP LIT LOG LOT LOW MAD MAN MAP MAT MAY MEN MET MIX MOB MOP MUD MUG NAP NET
NEW NOD NOR NOT NOW NUT OAK OAR OAT ODD OFF OIL OLD ONE ORB ORE OUR OUT OWL OWN PAD PAL PAN PAT
PAW PAY PEA PEG PEN PET PIE PIG PIN PIT POD POP POT PUB PUG PUN PUP PUT RAG RAM RAN RAT RAW RAY
RED RIB RID RIG RIM RIP ROB ROD ROT ROW RUB RUG RUN SAD SAG SAP SAT SAW SAY SEA SEE SET SEW SHE
SHY SIP SIR SIT SIX SKI SKY SLY SOB SON SOW SPA SPY SUM SUN TAB TAG TAN TAP TAR TEA TEN THE TIE
TIN TIP TOE TON TOO TOP TOW TOY TRY TUB TUG TWO URN USE VAN VAT VET VOW WAG WAR WAS WAX WAY WEB
WED WET WHO WHY WIG WIN WIT WON YAK YAM YAP YES YET YOU ZAP ZIP ZOO

ABLE ACHE ACID ACRE ALSO ARCH AREA ARMY AUNT AWAY BABY BACK BAIL BAIT BAKE BALD BALE BALL BAND
BANG BANK BARE BARK BARN BASE BATH BEAD BEAK BEAM BEAN BEAR BEAT BEEF BEEN BEEP BELL BELT BEND
BENT BEST BIKE BILL BIND BIRD BITE BLOB BLOT BLOW BLUE BLUR BOAR BOAT BODY BOIL BOLD BOLT BOND
BONE BOOK BOOM BOOT BORE BORN BOSS BOTH BOWL BRAG BRAN BREW BRIM BUCK BULB BULL BUMP BUNK BURN
BUSH BUSY CAFE CAGE CAKE CALF CALL CALM CAME CAMP CANE CAPE CARD CARE CART CASE CAST CAVE CELL
CHAP CHAT CHEF CHEW CHIN CHIP CHOP CITY CLAM CLAN CLAP CLAW CLAY CLIP CLOG CLUB CLUE COAL COAT
CODE COIL COIN COLD COLT COMB COME CONE COOK COOL COPY CORD CORE CORK CORN COST COVE COZY CRAB
CREW CRIB CROP CROW CUBE CURB CURE CURL CUTE DAMP DARE DARK DART DASH DATE DAWN DEAF DEAL DEAR
DECK DEED DEEP DEER DENT DESK DIAL DICE DIET DIME DINE DIRT DISH DIVE DOCK DOES DOLL DOME DONE
DOOR DOSE DOVE DOWN DRAG DRAW DREW DRIP DROP DRUM DUCK DUEL DUET DUKE DULL DUNE DUSK DUST EACH
EARN EASE EAST EASY ECHO EDGE ELSE EVEN EVER EXAM EXIT FACE FACT FADE FAIL FAIR FAKE FALL FAME
FARE FARM FAST FAWN FEAR FEED FEEL FEET FELL FELT FERN FILE FILL FILM FIND FINE FIRE FIRM FISH
FIST FIVE FIZZ FLAG FLAP FLAT FLEA FLEW FLIP FLOP FLOW FOAL FOAM FOIL FOLD FOLK FOND FONT FOOD
FOOL FOOT FORK FORM FORT FOUR FREE FROG FROM FUEL FULL FUND FUSS GAIN GALE GAME GATE GAVE GAZE
GEAR GERM GIFT GIRL GIVE GLAD GLEE GLOW GLUE GOAL GOAT GOES GOLD GOLF GONE GONG GOOD GOWN GRAB
GRAY GREW GRID GRIN GRIP GROW GULF GULL GULP GUST HAIL HAIR HALF HALL HALT HAND HANG HARD HARE
HARM HARP HAUL HAVE HAWK HAZY HEAD HEAL HEAP HEAR HEAT HEEL HELD HELP HERB HERD HERE HERO HIDE
HIGH HIKE HILL HINT HIRE HIVE HOLD HOLE HOLY HOME HOOD HOOF HOOK HOOP HOOT HOPE HORN HOSE HOST
HOUR HOWL HUGE HUNG HUNT HURT HUSH ICON IDEA IDLE INCH INTO IRON ITCH ITEM JAIL JEEP JOIN JOKE
JUMP JUST KEEN KEEP KEPT KICK KILT KIND KING KISS KITE KIWI KNEE KNEW KNIT KNOB KNOT KNOW LACE
LACK LADY LAID LAIR LAKE LAMB LAMP LAND LANE LARK LAST LATE LAWN LAZY LEAD LEAF LEAK LEAN LEAP
LEFT LEND LESS LICK LIFE LIFT LIKE LIMB LIME LINE LINK LION LIST LIVE LOAD LOAF LOAN LOCK LOFT
LONG LOOK LOOM LOOP LORD LOSE LOST LOUD LOVE LUCK LUMP LUNG LURE MADE MAID MAIL MAIN MAKE MALL
MANE MANY MARE MARK MASH MASK MAST MATE MAZE MEAL MEAN MEAT MEEK MEET MELT MEND MENU MESS MICE
MILD MILE MILK MILL MIND MINE MINT MISS MIST MITT MOAT MOLE MOOD MOON MOOR MORE MOSS MOST MOTH
MOVE MUCH MULE MUST NAIL NAME NAVY NEAR NEAT NECK NEED NEST NEWS NEWT NEXT NICE NINE NONE NOOK
NOON NOSE NOTE OATH OBEY ONCE ONLY OPEN OVAL OVEN OVER PACE PACK PAGE PAID PAIL PAIN PAIR PALE
PALM PANE PANT PARK PART PASS PAST PATH PAVE PEAK PEAR PECK PEEL PEEP PEST PICK PIER PIKE PILE
PILL PINE PINK PINT PIPE PITY PLAN PLAY PLOT PLUG PLUM PLUS POEM POET POKE POLE POND PONY POOL
POOR PORK PORT POSE POSH POST POUR PRAY PROP PUFF PULL PUMP PURE PURR PUSH QUIT QUIZ RACE RACK
RAFT RAGE RAIL RAIN RAKE RAMP RANG RANK RARE RATE READ REAL REED REEF REEL RENT REST RICE RICH
RIDE RING RINK RIPE RISE RISK ROAD ROAM ROAR ROBE ROCK RODE ROLE ROLL ROOF ROOM ROOT ROPE ROSE
ROSY RUBY RUDE RULE RUNG RUSH RUST SACK SAFE SAGE SAID SAIL SALE SALT SAME SAND SANG SANK SAVE
SCAR SEAL SEAM SEAT SEED SEEK SEEM SELF SELL SEND SENT SHED SHIN SHIP SHOE SHOP SHOT SHOW SHUT
SICK SIDE SIGH SIGN SILK SING SINK SITE SIZE SKID SKIN SKIP SLAB SLAM SLED SLID SLIM SLIP SLOT
SLOW SLUG SNAP SNOW SNUG SOAK SOAP SOAR SOCK SODA SOFA SOFT SOIL SOLD SOME SONG SOON SORE SORT
SOUP SOUR SPIN SPOT SPUN STAR STAY STEM STEP STEW STIR STOP SUCH SUIT SUNG SURE SWAN SWAP SWAY
SWIM TAIL TAKE TALE TALK TALL TAME TANK TAPE TASK TEAM TEAR TELL TEND TENT TERM TEST TEXT THAN
THAT THAW THEM THEN THEY THIN THIS TICK TIDE TIDY TILE TILT TIME TINY TIRE TOAD TOLD TONE TOOK
TOOL TORE TORN TOSS TOUR TOWN TRAP TRAY TREE TRIM TRIP TROT TRUE TUBA TUBE TUCK TUNA TUNE TURN
TUSK TWIG TWIN TYPE UGLY UNIT UPON USER VASE VAST VEIL VEIN VERY VEST VIEW VINE VOTE WADE WAGE
WAIT WAKE WALK WALL WAND WANT WARM WARN WASH WAVE WEAK WEAR WEED WEEK WELL WENT WERE WEST WHAT
WHEN WHIP WIDE WIFE WILD WILL WIND WINE WING WINK WIPE WIRE WISE WISH WITH WOKE WOLF WOOD WOOF
WOOL WORD WORE WORK WORM WORN WRAP WREN YARD YARN YAWN YEAR YELL YELP YOLK YOUR ZERO ZEST ZONE

ABOUT ACORN ACTOR ADORE AFTER AGAIN AGREE ALARM ALBUM ALERT ALIKE ALIVE ALONE ALONG AMBER ANGEL
ANGLE ANKLE APPLE APRON ARROW ATTIC AWAKE AWARD BACON BADGE BAGEL BAKER BASIN BEACH BEARD BEAST
BEGIN BELLY BELOW BENCH BERRY BIRCH BLACK BLADE BLANK BLAZE BLEND BLINK BLOCK BLOOM BLUSH BOARD
BOAST BONUS BOOTS BOUND BRAIN BRAKE BRAND BRASS BRAVE BREAD BREAK BRICK BRIDE BRING BRISK BROAD
BROOK BROOM BROTH BROWN BRUSH BUILD BUNCH BUNNY BURST CABIN CABLE CAMEL CANAL CANDY CANOE CARGO
CAROL CARRY CARVE CATCH CEDAR CHAIN CHAIR CHALK CHARM CHART CHASE CHEAP CHECK CHEEK CHEER CHESS
CHEST CHICK CHIEF CHILD CHILL CHIME CHINA CHOIR CHUNK CIDER CLASP CLASS CLEAN CLEAR CLICK CLIFF
CLIMB CLOAK CLOCK CLOSE CLOTH CLOUD CLOWN COACH COAST COCOA COMET COMIC CORAL COUCH COUNT COURT
COVER CRACK CRAFT CRANE CRASH CRATE CRAWL CREAM CREEK CREEP CREST CRISP CROSS CROWD CROWN CRUMB
CRUST CURLY CURVE DAILY DAIRY DAISY DANCE DIARY DINER DITCH DIZZY DODGE DOUGH DOZEN DRAIN DRAMA
DREAM DRESS DRIFT DRILL DRINK DRIVE EAGER EAGLE EARLY EARTH EIGHT ELBOW EMBER EMPTY ENJOY ENTER
EQUAL EVENT EXTRA FABLE FAINT FAIRY FANCY FEAST FENCE FERRY FETCH FIELD FINAL FINCH FIRST FLAKE
FLAME FLASH FLASK FLEET FLOAT FLOCK FLOOD FLOOR FLOUR FLUFF FLUTE FOGGY FORCE FORGE FOUND FRAME
FRESH FRONT FROST FROWN FRUIT FUDGE FUNNY FURRY FUZZY GIANT GLASS GLEAM GLIDE GLOBE GLOVE GOOSE
GRACE GRADE GRAIN GRAND GRAPE GRASS GRATE GRAVY GREAT GREEN GREET GRILL GROOM GROUP GROVE GROWL
GUARD GUESS GUEST GUIDE HABIT HANDY HAPPY HATCH HEART HEAVY HEDGE HELLO HERON HINGE HOBBY HOLLY
HONEY HORSE HOTEL HOUND HOUSE HUMAN HURRY IGLOO IVORY JELLY JEWEL JOLLY JUDGE JUICE KAYAK KITTY
KNEEL KNIFE KNOCK KOALA LABEL LADLE LARGE LATER LAUGH LAYER LEARN LEASH LEAST LEAVE LEDGE LEMON
LEVEL LIGHT LILAC LINEN LLAMA LOCAL LODGE LOOSE LOYAL LUCKY LUNCH MAGIC MANGO MAPLE MARCH MARSH
MATCH MAYBE MAYOR MEDAL MELON MERRY METAL MIGHT MINTY MISTY MODEL MONEY MONTH MOOSE MOTOR MOUND
MOUNT MOUSE MOUTH MOVIE MUDDY MUSIC NEVER NIGHT NOBLE NOISE NORTH NOVEL NURSE OCEAN OFFER OFTEN
OLIVE ONION ORBIT ORDER OTHER OTTER OUNCE OWNER PAINT PANDA PANEL PAPER PARTY PASTA PASTE PATCH
PAUSE PEACE PEACH PEARL PEDAL PENNY PERCH PETAL PHONE PHOTO PIANO PIECE PILOT PINCH PITCH PIZZA
PLACE PLAIN PLANE PLANK PLANT PLATE PLUCK PLUMP POINT POLAR POOCH PORCH POUCH POUND POWER PRESS
PRICE PRIDE PRINT PRIZE PROUD PROWL PUPPY PURSE QUEEN QUEST QUICK QUIET QUILT QUITE RADIO RAISE
RANCH RANGE RAVEN REACH READY RELAX REPLY RHYME RIDER RIDGE RIGHT RINSE RIVER ROAST ROBIN ROBOT
ROCKY ROUND ROUTE ROYAL RULER SALAD SANDY SAUCE SCALE SCARF SCENE SCENT SCOOP SCORE SCOUT SCRAP
SENSE SERVE SEVEN SHADE SHAKE SHAPE SHARE SHARK SHARP SHAWL SHEEP SHEET SHELF SHELL SHINE SHINY
SHIRT SHORE SHORT SHOUT SHRUB SIGHT SILLY SKATE SKILL SKIRT SLATE SLEEP SLEET SLICE SLIDE SLOPE
SLUSH SMALL SMART SMELL SMILE SMOKE SNACK SNAIL SNAKE SNEAK SNIFF SNORE SNOUT SNOWY SOLAR SOLID
SOLVE SOUND SOUTH SPACE SPADE SPARE SPARK SPEAK SPEED SPELL SPEND SPICE SPILL SPINE SPOON SPORT
SPRAY STACK STAGE STAIR STAMP STAND STARE START STEAM STEEL STEEP STICK STILL STING STONE STOOL
STORE STORM STORY STOVE STRAP STRAW STRAY SUGAR SUNNY SUPER SWAMP SWEAT SWEEP SWEET SWIFT SWING
SWIRL TABLE TASTE TASTY TEACH TEETH THANK THICK THING THINK THORN THREE THROW THUMB TIGER TIMER
TIRED TITLE TOAST TODAY TOKEN TOOTH TORCH TOTAL TOUCH TOWEL TOWER TRACE TRACK TRADE TRAIL TRAIN
TRAMP TREAT TRICK TROUT TRUCK TRUNK TRUST TRUTH TULIP TWICE TWINE TWIRL TWIST UNCLE UNDER UNTIL
UPPER VALUE VIDEO VISIT VOICE WAGON WAIST WATCH WATER WEAVE WHALE WHEAT WHEEL WHERE WHILE WHIRL
WHISK WHITE WHOLE WITCH WOMAN WORLD WORTH WRIST WRITE YACHT YOUNG YOUTH ZEBRA
