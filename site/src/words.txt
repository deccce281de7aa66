AD AH AM AN AS AT AW AX BE BY DO EH EX GO HA HE HI HM HO ID IF IN IS IT LA LO MA ME MU MY NO OF OH
OI OK OM ON OP OR OW OX OY PA PI QI RE SO TA TO UH UM UP US WE YE YO

AAH ABS ACE ACT ADD ADO ADS AFT AGE AGO AHA AHS AID AIL AIM AIR ALE ALL ALP ALT AMP AND ANT ANY APE APP APT
ARC ARE ARK ARM ART ASH ASK ASP ATE AUK AVE AWE AWL AXE AYE BAA BAD BAG BAH BAM BAN BAP BAR BAT BAY
BED BEE BEG BET BIB BID BIG BIN BIO BIT BIZ BOA BOB BOD BOG BOO BOP BOT BOW BOX BOY BRA BRO BRR BUD
BUG BUM BUN BUS BUT BUY BYE CAB CAD CAM CAN CAP CAR CAT CAW CAY CHI COB COD COG COL CON COO COP COT
COW COX COY CRY CUB CUD CUE CUP CUR CUT DAB DAD DAL DAM DAY DEB DEF DEN DEW DID DIE DIG DIM DIN DIP
DIS DOC DOE DOG DON DOS DOT DRY DUB DUD DUE DUG DUH DUN DUO DYE EAR EAT EBB ECO EEK EEL EGG EGO EKE ELF ELK ELM
EMS EMU END EON ERA ERE ERG ERR ETA EVE EWE EYE FAB FAD FAN FAR FAS FAT FAX FED FEE FEN FEW FEY FEZ
FIB FIE FIG FIN FIR FIT FIX FLU FLY FOB FOE FOG FOP FOR FOX FRO FRY FUN FUR GAB GAG GAL GAP GAS GAY GEE
GEL GEM GET GIG GIN GNU GOB GOD GOO GOT GUM GUN GUT GUY GYM HAD HAG HAH HAM HAS HAT HAW HAY HEM HEN
HER HEW HEX HEY HID HIM HIP HIS HIT HMM HOB HOD HOE HOG HOP HOT HOW HUB HUE HUG HUH HUM HUT ICE ICY
IDS IFS ILK ILL IMP INK INN INS ION IRE IRK ITS IVY JAB JAM JAR JAW JAY JET JIB JIG JOB JOG JOT JOY
JUG JUT KEG KEN KEY KID KIN KIP KIT KOI LAB LAD LAG LAM LAP LAS LAV LAW LAX LAY LEA LED LEE LEG LEI LET
LID LIE LIP LIT LOB LOG LOO LOP LOT LOW LOX LUG LUV LYE MAC MAD MAG MAN MAP MAR MAT MAW MAX MAY MED MEH
MEN MET MEW MIC MID MIX MOB MOD MOM MOO MOP MOW MUD MUG MUM NAB NAE NAG NAH NAN NAP NAY NET NEW NIB
NIL NIP NIT NIX NOD NOR NOT NOW NTH NUB NUN NUT OAF OAK OAR OAT ODD ODE OFF OFT OHM OHO OHS OIL OLD
OLE ONE OOH OPS OPT ORB ORC ORE ORT OUD OUR OUT OVA OWE OWL OWN PAD PAL PAN PAP PAR PAS PAT PAW PAY
PEA PEC PEE PEG PEN PEP PER PET PEW PHI PIC PIE PIG PIN PIP PIT PLY POD POI POL POM POO POP POT POW POX
PRO PRY PSI PUB PUG PUN PUP PUS PUT QUA RAD RAG RAH RAM RAN RAP RAT RAW RAY REC RED REF REP RES REV RHO
RIB RID RIG RIM RIP ROB ROC ROD ROE ROT ROW RUB RUE RUG RUM RUN RUT RYE SAC SAD SAG SAP SAT SAW SAX
SAY SEA SEC SEE SET SEW SEX SHE SHH SHY SIC SIM SIN SIP SIR SIS SIT SIX SKA SKI SKY SLY SOB SOD SOL
SON SOP SOS SOT SOW SOX SOY SPA SPY STY SUB SUE SUM SUN SUP TAB TAD TAG TAM TAN TAP TAR TAT TAU TAX
TEA TEE TEN THE THO THY TIC TIE TIN TIP TIS TIT TOE TOG TOM TON TOO TOP TOR TOT TOW TOY TRY TSK TUB
TUG TUN TUT TUX TWO UGH UMM UMP UPS URN USE VAC VAN VAT VEG VET VEX VIA VID VIE VIM VIZ VOW WAD WAG WAN
WAR WAS WAX WAY WEB WED WEE WET WHO WHY WIG WIN WIT WIZ WOE WOK WON WOO WOT WOW WRY YAH YAK YAM YAP YAW
YAY YEA YEN YEP YES YET YEW YIN YIP YON YOU YUK YUM YUP ZAG ZAP ZED ZEE ZEN ZIG ZIP ZIT ZOO

ABBE ABET ABLE ABLY ABUT ACED ACES ACHE ACHY ACID ACME ACNE ACRE ACTS ADDS AEON AFAR AFRO AGAR AGED AGER
AGES AGOG AGUE AHEM AHOY AIDE AIDS AILS AIMS AIRS AIRY AJAR AKIN ALAS ALEE ALES ALGA ALIT ALLY ALMS
ALOE ALPS ALSO ALTO ALUM AMEN AMID AMMO AMOK AMPS AMYL ANEW ANKH ANON ANTE ANTI ANTS APED APES APEX
APPS APSE AQUA ARCH ARCS AREA ARIA ARID ARIL ARKS ARMS ARMY ARTS ARTY ASHY ASKS ASPS ATOM ATOP AUKS
AUNT AURA AUTO AVER AVID AVOW AWAY AWED AWES AWLS AWRY AXED AXEL AXES AXIS AXLE AXON AYES BAAS BABE BABY
BACK BADE BAGS BAIL BAIT BAKE BALD BALE BALK BALL BALM BAND BANE BANG BANK BANS BAPS BARB BARD BARE
BARF BARK BARN BARS BASE BASH BASK BASS BATE BATH BATS BAWD BAWL BAYS BEAD BEAK BEAM BEAN BEAR BEAT
BEAU BEDS BEEF BEEN BEEP BEER BEES BEET BEGS BELL BELT BEND BENT BERG BERM BEST BETA BETS BEVY BIAS
BIBS BIDE BIDS BIER BIFF BIKE BILE BILK BILL BIND BINS BIOS BIRD BITE BITS BLAB BLAH BLED BLEW BLIP
BLOB BLOC BLOG BLOT BLOW BLUE BLUR BOAR BOAS BOAT BOBA BOBS BODE BODS BODY BOGS BOIL BOLD BOLE BOLL
BOLT BOMB BOND BONE BONG BONK BONY BOOK BOOM BOON BOOR BOOS BOOT BOPS BORE BORN BOSS BOTH BOTS BOUT
BOWL BOWS BOXY BOYS BOZO BRAD BRAE BRAG BRAN BRAS BRAT BRAY BRED BREW BRIE BRIG BRIM BROS BROW BRUT
BUCK BUDS BUFF BUGS BULB BULK BULL BUMP BUMS BUNG BUNK BUNS BUNT BUOY BURG BURL BURN BURP BURR BURY
BUSH BUSK BUST BUSY BUTT BUYS BUZZ BYES BYRE BYTE CABS CADS CAFE CAGE CAKE CALF CALK CALL CALM CAME
CAMP CAMS CANE CANS CANT CAPE CAPS CARB CARD CARE CARP CARS CART CASE CASH CASK CAST CATS CAVE CAWS
CEDE CELL CENT CHAD CHAI CHAP CHAR CHAT CHEF CHEW CHEZ CHIC CHIN CHIP CHIT CHOP CHOW CHUB CHUG CHUM
CIAO CITE CITY CLAD CLAM CLAN CLAP CLAW CLAY CLEF CLEW CLIP CLOD CLOG CLOP CLOT CLOY CLUB CLUE COAL
COAT COAX COBS COCK CODA CODE CODS COED COGS COIF COIL COIN COKE COLA COLD COLS COLT COMA COMB COME
CONE CONK CONS COOK COOL COOP COOS COOT COPE COPS COPY CORD CORE CORK CORM CORN COST COSY COTE COTS
COUP COVE COWL COWS COZY CRAB CRAG CRAM CRAW CRED CREW CRIB CRIT CROP CROW CRUD CRUX CUBE CUBS CUDS CUED
CUES CUFF CULL CULT CUPS CURB CURD CURE CURL CURS CURT CUSP CUSS CUTE CUTS CYAN CYST CZAR DABS DACE
DADO DADS DAFT DAIS DALE DALS DAME DAMN DAMP DAMS DANG DANK DARE DARK DARN DART DASH DATA DATE DAUB
DAWN DAYS DAZE DEAD DEAF DEAL DEAN DEAR DEBS DEBT DECK DECO DEED DEEM DEEP DEER DEFT DEFY DELI DELL DEMO
DENS DENT DENY DESK DEWS DEWY DHAL DHOW DIAL DIBS DICE DIED DIES DIET DIGS DIKE DILL DIME DIMS DINE DING
DINK DINO DINS DINT DIPS DIRE DIRK DIRT DISC DISH DISK DISS DITZ DIVA DIVE DOCK DOCS DODO DOER DOES DOFF
DOGE DOGS DOJO DOLE DOLL DOLT DOME DONE DONS DOOM DOOR DOPE DOPY DORK DORM DORY DOSE DOSS DOST DOTE
DOTH DOTS DOUR DOVE DOWN DOZE DOZY DRAB DRAG DRAM DRAT DRAW DRAY DREG DREW DREY DRIP DROP DRUB DRUG
DRUM DUAL DUBS DUCK DUCT DUDE DUDS DUEL DUES DUET DUKE DULL DULY DUMB DUMP DUNE DUNG DUNK DUOS DUPE
DUSK DUST DUTY DYAD DYED DYER DYES EACH EARL EARN EARS EASE EAST EASY EATS EAVE EBBS ECHO ECRU EDDY
EDGE EDGY EDIT EELS EGAD EGGS EGGY EGOS EKED EKES ELAN ELKS ELMS ELSE EMIR EMIT EMUS ENDS ENVY EONS EPEE
EPIC ERAS ERGO ERGS ERRS ESPY ETCH ETUI EURO EVEN EVER EVES EVIL EWER EWES EXAM EXEC EXES EXIT EXPO
EYED EYES FACE FACT FADE FADS FAFF FAIL FAIN FAIR FAKE FALL FAME FANG FANS FARE FARM FAST FATE FATS FAUN
FAUX FAVE FAWN FAZE FEAR FEAT FEED FEEL FEES FEET FELL FELT FEND FENS FERN FEST FETA FETE FEUD FIAT
FIBS FIEF FIFE FIGS FILE FILL FILM FIND FINE FINK FINS FIRE FIRM FIRS FISH FIST FITS FIVE FIZZ FLAB
FLAG FLAK FLAN FLAP FLAT FLAW FLAX FLAY FLEA FLED FLEE FLEW FLEX FLIP FLIT FLOC FLOE FLOG FLOP FLOW
FLUB FLUE FLUX FOAL FOAM FOBS FOCI FOES FOGS FOGY FOIL FOLD FOLK FOND FONT FOOD FOOL FOOT FOPS FORD FORE
FORK FORM FORT FOUL FOUR FOWL FOXY FRAG FRAT FRAU FRAY FREE FRET FROG FROM FUEL FULL FUME FUND FUNK
FURL FURS FURY FUSE FUSS FUZZ GABS GAFF GAGA GAGE GAGS GAIN GAIT GALA GALE GALL GALS GAME GAMY GANG
GAOL GAPE GAPS GARB GASH GASP GATE GAVE GAWK GAWP GAZE GEAR GEEK GEEZ GELD GELS GEMS GENE GENT GERM
GETS GHEE GIBE GIFT GIGS GILD GILL GILT GINS GIRD GIRL GIST GIVE GLAD GLAM GLEE GLEN GLIB GLOB GLOP
GLOW GLUE GLUG GLUM GLUT GNAT GNAW GNUS GOAD GOAL GOAT GOBS GODS GOER GOES GOLD GOLF GONE GONG GOOD GOOF
GOON GOOP GORE GORY GOSH GOTH GOUT GOWN GRAB GRAD GRAM GRAN GRAY GREW GREY GRID GRIM GRIN GRIP GRIT
GROG GROK GROT GROW GRUB GUFF GULF GULL GULP GUMS GUNK GUNS GURU GUSH GUST GUTS GUYS GYMS GYRE GYRO
HACK HAFT HAGS HAIL HAIR HAJJ HAKE HALE HALF HALL HALO HALT HAMS HAND HANG HANK HARD HARE HARK HARM
HARP HART HASH HASP HAST HATE HATH HATS HAUL HAVE HAWK HAWS HAYS HAZE HAZY HEAD HEAL HEAP HEAR HEAT
HECK HEED HEEL HEFT HEIR HELD HELL HELM HELP HEMP HEMS HENS HERB HERD HERE HERO HERS HEWN HEWS HICK
HIDE HIED HIGH HIKE HILL HILT HIND HINT HIPS HIRE HISS HITS HIVE HIYA HOAR HOAX HOBO HOBS HOCK HODS
HOED HOES HOGS HOLD HOLE HOLT HOLY HOME HONE HONK HOOD HOOF HOOK HOOP HOOT HOPE HOPS HORN HOSE HOST
HOUR HOVE HOWL HUBS HUCK HUED HUES HUFF HUGE HUGS HULA HULK HULL HUMP HUMS HUNG HUNK HUNT HURL HURT HUSH
HUSK HUTS HYMN HYPE HYPO IAMB IBEX IBIS ICED ICER ICES ICKY ICON IDEA IDES IDLE IDLY IDOL IFFY ILKS ILLS IMAM
IMPS INCH INFO INKS INKY INNS INTO IONS IOTA IRIS IRKS IRON ISLE ISMS ITCH ITEM JABS JACK JADE JAIL
JAMB JAMS JAPE JARS JAVA JAWS JAYS JAZZ JEAN JEEP JEER JELL JERK JEST JETS JIBE JIBS JIFF JIGS JILT
JINX JIVE JOBS JOCK JOGS JOIN JOKE JOLT JOSH JOTS JOWL JOYS JUDO JUGS JUMP JUNK JURY JUST JUTE JUTS
KALE KANA KART KAVA KEEL KEEN KEEP KEGS KELP KENS KEPT KERB KETO KEYS KICK KIDS KILL KILN KILO KILT KIND
KING KINK KIPS KISS KITE KITH KITS KIWI KNEE KNEW KNIT KNOB KNOT KNOW KOAN KOHL KOIS KOOK LABS LACE
LACK LACY LADE LADS LADY LAGS LAID LAIN LAIR LAKE LAMA LAMB LAME LAMP LAMS LAND LANE LANK LAPS LARD
LARK LASE LASH LASS LAST LATE LATH LAUD LAVA LAVE LAWN LAWS LAYS LAZE LAZY LEAD LEAF LEAK LEAN LEAP
LEAS LEEK LEER LEES LEFT LEGS LEIS LEND LENS LENT LESS LEST LETS LEVY LEWD LIAR LICE LICK LIDO LIDS
LIED LIEF LIEN LIES LIEU LIFE LIFT LIKE LILT LILY LIMB LIME LIMN LIMO LIMP LIMY LINE LINK LINT LION
LIPS LIRA LIRE LISP LIST LITE LIVE LOAD LOAF LOAM LOAN LOBE LOBS LOCH LOCK LOCO LODE LOFT LOGE LOGO
LOGS LOIN LOLL LONE LONG LOOK LOOM LOON LOOP LOOS LOOT LOPE LOPS LORD LORE LOSE LOSS LOST LOTH LOTS LOUD
LOUT LOVE LOWS LUAU LUBE LUCK LUFF LUGE LUGS LULL LUMP LUNG LURE LURK LUSH LUST LUTE LUXE LYES LYNX
LYRE MACE MACS MADE MAGE MAGI MAGS MAID MAIL MAIM MAIN MAKE MALE MALL MALT MAMA MANE MANS MANY MAPS
MARE MARK MARL MARS MART MASH MASK MASS MAST MATE MATH MATS MAUL MAWS MAXI MAYO MAZE MEAD MEAL MEAN MEAT
MEDS MEEK MEET MEGA MELD MELT MEME MEMO MEND MENU MEOW MERE MESA MESH MESS METE MEWL MEWS MICA MICE
MICS MIDI MIEN MIFF MIKE MILD MILE MILK MILL MIME MIND MINE MINI MINK MINT MINX MIRE MISO MISS MIST MITE
MITT MOAN MOAT MOBS MOCK MODE MODS MOJO MOLD MOLE MOLL MOLT MOMS MONK MONO MOOD MOON MOOR MOOS MOOT
MOPE MOPS MORE MORN MOSH MOSS MOST MOTE MOTH MOVE MOWN MOWS MUCH MUCK MUDS MUFF MUGS MULE MULL MUMS
MUON MURK MUSE MUSH MUSK MUSS MUST MUTE MUTT MYNA MYTH NAAN NABS NAFF NAGS NAIL NAME NANA NANS NAPE NAPS
NARK NARY NAVE NAVY NAYS NEAP NEAR NEAT NECK NEED NEON NERD NEST NETS NEVI NEWS NEWT NEXT NIBS NICE NICK
NIGH NINE NIPS NITS NOBS NOCK NODE NODS NOEL NOIR NONE NOOK NOON NOPE NORM NOSE NOSH NOSY NOTE NOUN
NOVA NUBS NUDE NUKE NULL NUMB NUNS NUTS OAFS OAKS OAKY OARS OAST OATH OATS OBEY OBOE ODDS ODES ODOR
OGEE OGLE OGRE OHMS OILS OILY OINK OKAY OKRA OLEO OLIO OMEN OMIT ONCE ONES ONLY ONTO ONUS ONYX OOHS
OOPS OOZE OOZY OPAL OPEN OPTS OPUS ORAL ORBS ORCA ORCS ORES ORYX ORZO OUCH OUDS OURS OUST OUTS OUZO
OVAL OVEN OVER OWED OWES OWLS OWNS OXEN PACE PACK PACT PADS PAGE PAID PAIL PAIN PAIR PALE PALL PALM
PALS PANE PANG PANS PANT PAPA PARE PARK PARS PART PASS PAST PATE PATH PATS PAVE PAWN PAWS PAYS PEAK
PEAL PEAR PEAS PEAT PECK PECS PEED PEEK PEEL PEEP PEER PEES PEGS PELT PENS PENT PEON PEPS PERK PERM
PERT PESO PEST PETS PEWS PHAT PHEW PICA PICK PICS PIED PIER PIES PIGS PIKE PILE PILL PINE PING PINK PINS
PINT PIPE PIPS PISH PITA PITH PITS PITY PLAN PLAT PLAY PLEA PLEB PLED PLOD PLOP PLOT PLOW PLOY PLUG
PLUM PLUS POCK PODS POEM POET POGO POIS POKE POKY POLE POLL POLO POLS POLY POMP POMS POND PONG PONY POOF
POOH POOL POOR POOS POPE POPS PORE PORK PORT POSE POSH POST POSY POTS POUR POUT PRAM PRAY PREP PREY
PRIG PRIM PROD PROF PROM PROP PROS PROW PSST PUBS PUCE PUCK PUFF PUGS PUKE PULE PULL PULP PUMA PUMP
PUNK PUNS PUNT PUNY PUPA PUPS PURE PURL PURR PUSH PUSS PUTS PUTT PYRE QUAD QUAY QUID QUIP QUIT QUIZ
RACE RACK RACY RAFT RAGA RAGE RAGS RAID RAIL RAIN RAJA RAKE RAMP RAMS RAND RANG RANI RANK RANT RAPS
RAPT RARE RASH RASP RATE RATS RAVE RAYS RAZE RAZZ READ REAL REAM REAP REAR RECS REDO REED REEF REEK
REEL REFS REFT REIN RELY REND RENT REPO REPS REST REVS RHEA RIAL RIBS RICE RICH RICK RIDE RIDS RIFE
RIFF RIFT RIGS RILE RILL RIME RIMS RIND RING RINK RIOT RIPE RIPS RISE RISK RITE ROAD ROAM ROAN ROAR
ROBE ROBS ROCK ROCS RODE RODS ROES ROIL ROLE ROLL ROMP ROOD ROOF ROOK ROOM ROOT ROPE ROPY ROSE ROSY
ROTA ROTE ROTI ROTS ROUT ROUX ROVE ROWS RUBE RUBS RUBY RUDE RUED RUES RUFF RUGS RUIN RULE RUMP RUMS
RUNE RUNG RUNS RUNT RUSE RUSH RUSK RUST RUTS RYES SACK SACS SAFE SAGA SAGE SAGO SAGS SAID SAIL SAKE
SAKI SALE SALT SAME SAND SANE SANG SANK SANS SAPS SARI SASH SASS SATE SAVE SAWN SAWS SAYS SCAB SCAM
SCAN SCAR SCAT SCOW SCRY SCUD SCUM SEAL SEAM SEAR SEAS SEAT SECS SECT SEED SEEK SEEM SEEN SEEP SEER
SEES SELF SELL SEMI SEND SENT SERA SERE SERF SETS SEWN SEWS SEXY SHAD SHAH SHAM SHAY SHED SHEW SHIM
SHIN SHIP SHIV SHOD SHOE SHOO SHOP SHOT SHOW SHUN SHUT SICK SIDE SIFT SIGH SIGN SILK SILL SILO SILT
SIMS SINE SING SINK SINS SIPS SIRE SIRS SITE SITS SIZE SKEW SKID SKIM SKIN SKIP SKIS SKIT SKUA SLAB
SLAG SLAM SLAP SLAT SLAW SLAY SLED SLEW SLID SLIM SLIP SLIT SLOB SLOE SLOG SLOP SLOT SLOW SLUE SLUG
SLUM SLUR SMOG SMUG SMUT SNAG SNAP SNIP SNIT SNOB SNOG SNOT SNOW SNUB SNUG SOAK SOAP SOAR SOBA SOBS
SOCK SODA SODS SOFA SOFT SOIL SOLD SOLE SOLO SOLS SOME SONG SONS SOON SOOT SOPS SORE SORT SOTS SOUL
SOUP SOUR SOUS SOWN SOWS SOYA SOYS SPAM SPAN SPAR SPAS SPAT SPAY SPEC SPED SPEW SPIN SPIT SPOT SPRY
SPUD SPUN SPUR STAB STAG STAR STAT STAY STEM STEP STET STEW STIR STOP STOW STUB STUD STUN STYE SUBS SUCH
SUCK SUDS SUED SUES SUET SUIT SULK SUMO SUMP SUMS SUNG SUNK SUNS SUPS SURA SURE SURF SUSS SWAB SWAG
SWAM SWAN SWAP SWAT SWAY SWIG SWIM SWOT SWUM SYNC TABS TACK TACO TACT TADS TAGS TAIL TAKE TALC TALE
TALK TALL TAME TAMP TAMS TANG TANK TANS TAPE TAPS TARE TARN TARO TARP TARS TART TASK TATS TAUT TAXI
TEAK TEAL TEAM TEAR TEAS TEAT TECH TEED TEEM TEEN TEES TELL TEMP TEND TENS TENT TERM TERN TEST TEXT
THAN THAT THAW THEE THEM THEN THEW THEY THIN THIS THOU THRU THUD THUG THUS TICK TICS TIDE TIDY TIED
TIER TIES TIFF TIKI TILE TILL TILT TIME TINE TING TINS TINT TINY TIPI TIPS TIRE TITS TOAD TOCK TOED TOES
TOFU TOGA TOGS TOIL TOKE TOLD TOLE TOLL TOMB TOME TOMS TONE TONG TONS TOOK TOOL TOON TOOT TOPS TORE
TORN TORS TORT TOSS TOTE TOTS TOUR TOUT TOWN TOWS TOYS TRAD TRAM TRAP TRAY TREE TREK TRIG TRIM TRIO
TRIP TROD TROT TRUE TRUG TSAR TUBA TUBE TUBS TUCK TUFF TUFT TUGS TUNA TUNE TUNS TURF TURN TUSH TUSK
TUTS TUTU TWEE TWIG TWIN TWIT TWOS TYKE TYPE TYPO TYRE TYRO TZAR UDON UGLY ULNA UMPS UNDO UNIT UNTO
UPDO UPON UREA URGE URIC URNS USED USER USES VAIL VAIN VALE VAMP VANE VANS VAPE VARY VASE VAST VATS
VEAL VEEP VEER VEIL VEIN VELD VEND VENT VERB VERY VEST VETO VETS VIAL VIBE VICE VIDS VIED VIES VIEW VILE
VINE VINO VIOL VISA VISE VITA VIVA VLOG VOID VOLE VOLT VOTE VOWS WACK WADE WADI WADS WAFT WAGE WAGS
WAIF WAIL WAIN WAIT WAKE WALE WALK WALL WAND WANE WANT WARD WARE WARM WARN WARP WARS WART WARY WASH
WASP WAST WATT WAVE WAVY WAXY WAYS WEAK WEAL WEAN WEAR WEBS WEDS WEED WEEK WEEP WEER WEFT WEIR WELD
WELL WELT WEND WENT WEPT WERE WEST WETS WHAM WHAT WHEE WHEN WHET WHEW WHEY WHIM WHIP WHIR WHIT WHIZ
WHOA WHOM WHUP WHYS WICK WIDE WIFE WIGS WIKI WILD WILE WILL WILT WILY WIMP WIND WINE WING WINK WINO WINS WIPE
WIRE WIRY WISE WISH WISP WITH WITS WOES WOKE WOKS WOLD WOLF WOMB WONK WONT WOOD WOOF WOOL WOOS WORD
WORE WORK WORM WORN WORT WOVE WOWS WRAP WREN WRIT YAKS YAMS YANG YANK YAPS YARD YARN YAWL YAWN YAWP
YAWS YEAH YEAR YEAS YECH YELL YELP YENS YETI YEWS YINS YIPE YIPS YOGA YOGI YOKE YOLK YORE YOUR YOWL YOYO
YUAN YUCK YULE YURT ZAGS ZANY ZAPS ZEAL ZEBU ZEDS ZEES ZERO ZEST ZETA ZIGS ZINC ZINE ZING ZIPS ZITI
ZITS ZONE ZONK ZOOM ZOOS

ABACK ABAFT ABASE ABASH ABATE ABBES ABBEY ABBOT ABEAM ABETS ABHOR ABIDE ABLER ABODE ABORT ABOUT
ABOVE ABUSE ABUTS ABUZZ ABYSS ACHED ACHES ACIDS ACING ACORN ACRES ACRID ACTED ACTOR ACUTE ADAGE
ADAPT ADDED ADDER ADDLE ADEPT ADIEU ADIOS ADMAN ADMIN ADMIT ADMIX ADOBE ADOPT ADORE ADORN ADULT
AEGIS AEONS AERIE AFFIX AFIRE AFOOT AFORE AFOUL AFTER AGAIN AGAPE AGATE AGAVE AGENT AGILE AGING AGLOW
AGONY AGORA AGREE AHEAD AIDED AIDER AIDES AILED AIMED AIMER AIOLI AIRED AIRER AISLE ALACK ALARM
ALBUM ALDER ALERT ALGAE ALGAL ALIAS ALIBI ALIEN ALIGN ALIKE ALIVE ALKYD ALLAY ALLEY ALLOT ALLOW
ALLOY ALOES ALOFT ALOHA ALONE ALONG ALOOF ALOUD ALPHA ALTAR ALTER ALTOS ALUMS AMASS AMAZE AMBER
AMBLE AMEND AMENS AMIGA AMIGO AMINO AMISS AMITY AMONG AMOUR AMPLE AMPLY AMUSE ANGEL ANGER ANGLE
ANGRY ANGST ANIME ANION ANISE ANKHS ANKLE ANNEX ANNOY ANNUL ANODE ANOLE ANTED ANTES ANTIC ANTSY
ANVIL AORTA APACE APART APHID APING APISH APNEA APPLE APPLY APRON APSES APTER APTLY ARBOR ARCED
ARDOR AREAS ARENA ARGON ARGOT ARGUE ARIAS ARISE ARMED ARMOR AROMA AROSE ARRAY ARROW ARSON ARTSY
ASCOT ASHEN ASHES ASIDE ASKED ASKER ASKEW ASPEN ASPIC ASSAY ASSET ASTER ATLAS ATOLL ATOMS ATONE
ATRIA ATTIC AUDIO AUDIT AUGER AUGUR AUNTS AUNTY AURAL AURAS AUTOS AVAIL AVAST AVERS AVERT AVIAN
AVOID AVOWS AWAIT AWAKE AWARD AWARE AWASH AWFUL AWING AWOKE AXELS AXIAL AXING AXIOM AXLES AZURE
BAAED BABES BACKS BACON BADDY BADGE BADLY BAGEL BAGGY BAILS BAITS BAKED BAKER BAKES BALDY BALED BALER
BALES BALKS BALKY BALLS BALMS BALMY BALSA BANAL BANDS BANDY BANES BANGS BANJO BANKS BANNS BARBS
BARDS BARED BARER BARES BARFS BARGE BARKS BARMY BARNS BARON BARRE BASAL BASED BASER BASES BASIC
BASIL BASIN BASIS BASKS BASTE BATCH BATED BATES BATHE BATHS BATIK BATON BATTY BAWDY BAWLS BAYED
BAYOU BEACH BEADS BEADY BEAKS BEAMS BEAMY BEANS BEARD BEARS BEAST BEATS BEAUS BEAUT BEAUX BEECH
BEEFS BEEFY BEEPS BEERS BEERY BEETS BEFIT BEFOG BEGAN BEGAT BEGET BEGIN BEGOT BEGUN BEIGE BEING
BELAY BELCH BELIE BELLE BELLS BELLY BELOW BELTS BENCH BENDS BENDY BERET BERGS BERMS BERRY BERTH
BERYL BESET BESTS BETAS BETEL BEVEL BEZEL BIBLE BICEP BIDDY BIDED BIDES BIDET BIERS BIFFS BIGHT BIGOT BIJOU
BIKED BIKER BIKES BILES BILGE BILKS BILLS BINDS BINGE BINGO BIOME BIOTA BIPED BIRCH BIRDS BIRTH
BISON BITER BITES BITSY BITTY BLABS BLACK BLADE BLAME BLAND BLANK BLARE BLASE BLAST BLAZE BLEAK
BLEAR BLEAT BLEED BLEEP BLEND BLENT BLESS BLEST BLIMP BLIND BLING BLINK BLIPS BLISS BLITZ BLOAT
BLOBS BLOCK BLOCS BLOGS BLOKE BLOND BLOOD BLOOM BLOTS BLOWN BLOWS BLOWY BLUER BLUES BLUFF BLUNT
BLURB BLURS BLURT BLUSH BOARD BOARS BOAST BOATS BOBAS BOBBY BODED BODES BODGE BOGEY BOGGY BOGIE BOGUS
BOILS BOING BOLAS BOLES BOLLS BOLTS BOLUS BOMBS BONDS BONED BONES BONGO BONGS BONKS BONNY BONUS BOOED
BOOKS BOOMS BOONS BOORS BOOST BOOTH BOOTS BOOTY BOOZE BOOZY BORAX BORED BORER BORES BORIC BORNE
BORON BOSOM BOSSY BOSUN BOTCH BOTHY BOUGH BOUND BOUTS BOWED BOWEL BOWER BOWLS BOXED BOXER BOXES BOZOS
BRACE BRACT BRADS BRAES BRAGS BRAID BRAIN BRAKE BRAND BRANS BRASH BRASS BRATS BRAVE BRAVO BRAWL
BRAWN BRAYS BREAD BREAK BREAM BREED BREVE BREWS BRIAR BRIBE BRICK BRIDE BRIEF BRIER BRIGS BRIMS
BRINE BRING BRINK BRINY BRISK BROAD BROIL BROKE BROOD BROOK BROOM BROTH BROWN BROWS BRUIN BRUNT
BRUSH BRUTE BUBBA BUCKS BUDDY BUDGE BUFFS BUGGY BUGLE BUILD BUILT BULBS BULGE BULGY BULKS BULKY
BULLS BULLY BUMPH BUMPS BUMPY BUNCH BUNGS BUNKS BUNNY BUNTS BUOYS BURGH BURGS BURKA BURLY BURNS
BURNT BURPS BURRO BURRS BURST BUSED BUSES BUSHY BUSKS BUSTS BUSTY BUTCH BUTTE BUTTS BUXOM BUYER
BYLAW BYRES BYTES BYWAY CABAL CABBY CABIN CABLE CACAO CACHE CACTI CADDY CADET CADGE CADRE CAFES
CAGED CAGES CAGEY CAIRN CAKED CAKES CALKS CALLA CALLS CALMS CALVE CALYX CAMEL CAMEO CAMPS CAMPY
CANAL CANDY CANED CANER CANES CANNY CANOE CANON CANST CANTO CAPER CAPES CAPON CARAT CARBS CARDS
CARED CARER CARES CARET CARGO CAROB CAROL CARPS CARRY CARTE CARTS CARVE CASED CASES CASKS CASTE
CASTS CATCH CATER CATTY CAULK CAUSE CAVED CAVES CAVIL CAWED CEASE CEDAR CEDED CEDES CELEB CELLO CELLS
CENTS CHAFE CHAFF CHAIN CHAIR CHALK CHAMP CHANT CHAOS CHAPS CHARD CHARM CHARS CHART CHARY CHASE
CHASM CHATS CHEAP CHEAT CHECK CHEEK CHEEP CHEER CHEFS CHERT CHESS CHEST CHEWS CHEWY CHICK CHIDE
CHIEF CHILD CHILI CHILL CHIME CHIMP CHINA CHINO CHINS CHIPS CHIRP CHITS CHIVE CHOCK CHOIR
CHOKE CHOMP CHOPS CHORD CHORE CHOSE CHOWS CHUBS CHUCK CHUFF CHUGS CHUMP CHUMS CHUNK CHURL CHURN
CHUTE CIDER CIGAR CILIA CINCH CIRCA CITED CITES CIVET CIVIC CIVIL CLACK CLAIM CLAMP CLAMS CLANG
CLANK CLANS CLAPS CLASH CLASP CLASS CLAWS CLAYS CLEAN CLEAR CLEAT CLEFS CLEFT CLERK CLICK CLIFF
CLIMB CLIME CLING CLINK CLIPS CLOAK CLOCK CLODS CLOGS CLONE CLONK CLOPS CLOSE CLOTH CLOTS CLOUD
CLOUT CLOVE CLOWN CLOYS CLUBS CLUCK CLUED CLUES CLUMP CLUNG CLUNK COACH COALS COAST COATI COATS
COBRA COCCI COCKS COCKY COCOA CODAS CODED CODER CODES CODEX CODON COEDS COILS COINS COKES COLAS COLDS
COLIC COLON COLOR COLTS COMAS COMBO COMBS COMER COMES COMET COMFY COMIC COMMA CONCH CONDO CONED
CONES CONGA CONIC CONKS COOED COOKS COOLS COOPS COOTS COPED COPES COPSE CORAL CORDS CORED CORES
CORGI CORKS CORMS CORNS CORNY CORPS COSTS COTES COUCH COUGH COULD COUNT COUPE COUPS COURT COVEN
COVER COVES COVET COVEY COWED COWER COWLS COXED COXES COYER COYLY COYPU CRABS CRACK CRAFT CRAGS CRAIC
CRAKE CRAMP CRAMS CRANE CRANK CRASH CRASS CRATE CRAVE CRAWL CRAWS CRAZE CRAZY CREAK CREAM CREDO
CREDS CREED CREEK CREEL CREEP CREMA CREPE CREPT CRESS CREST CREWS CRIBS CRICK CRIED CRIER CRIES
CRIME CRIMP CRISP CROAK CROCK CROFT CRONE CRONY CROOK CROON CROPS CRORE CROSS CROUP CROWD CROWN
CROWS CRUDE CRUEL CRUET CRUMB CRUMP CRUSH CRUST CRYPT CUBBY CUBED CUBES CUBIC CUBIT CUFFS CUING
CULLS CULTS CUMIN CUPID CUPPA CURBS CURDS CURED CURES CURIE CURIO CURLS CURLY CURRY CURSE CURST CURVE
CURVY CUSHY CUSPS CUTER CUTEY CUTIE CYBER CYCLE CYNIC CYSTS CZARS DACES DACHA DADDY DADOS DAFFY
DAILY DAIRY DAISY DALES DALLY DAMES DAMNS DAMPS DANCE DANDY DARED DARES DARNS DARTS DATED DATER
DATES DATUM DAUBS DAUNT DAVIT DAWNS DAZED DAZES DEALS DEALT DEANS DEARS DEARY DEATH DEBAR DEBIT DEBTS
DEBUG DEBUT DECAF DECAL DECAY DECKS DECOR DECOY DECRY DEEDS DEEMS DEEPS DEFER DEFOG DEICE DEIFY
DEIGN DEIST DEITY DELAY DELFT DELIS DELLS DELTA DELVE DEMIS DEMOB DEMON DEMOS DEMUR DENIM DENSE
DENTS DEPOT DEPTH DERBY DESKS DETER DETOX DEUCE DEVIL DHOTI DHOWS DIALS DIARY DICED DICER DICES DICEY
DICTA DIETS DIGIT DIKES DILLS DILLY DIMER DIMES DIMLY DINAR DINED DINER DINES DINGO DINGS DINGY
DINKY DINOS DIODE DIPPY DIRER DIRGE DIRKS DIRTY DISCO DISCS DISHY DISKS DITCH DITTO DITTY DITZY DIVAN
DIVAS DIVED DIVER DIVES DIVOT DIVVY DIZZY DOCKS DODGE DODGY DODOS DOERS DOFFS DOGES DOGGY DOGIE
DOGMA DOILY DOING DOJOS DOLED DOLES DOLLS DOLLY DOLTS DOMED DOMES DONOR DONUT DOOMS DOORS DOOZY
DOPED DOPER DOPES DOPEY DORKS DORKY DORMS DOSED DOSES DOTED DOTER DOTES DOTTY DOUBT DOUGH DOUSE
DOVES DOWDY DOWEL DOWER DOWNS DOWNY DOWRY DOWSE DOYEN DOZED DOZEN DOZER DOZES DRAFT DRAGS DRAIN
DRAKE DRAMA DRAMS DRANK DRAPE DRAWL DRAWN DRAWS DRAYS DREAD DREAM DREAR DREGS DRESS DRIED DRIER
DRIES DRIFT DRILL DRILY DRINK DRIPS DRIVE DROID DROLL DRONE DROOL DROOP DROPS DROSS DROVE DROWN
DRUBS DRUGS DRUID DRUMS DRUNK DRUPE DRYAD DRYER DRYLY DUCAL DUCAT DUCHY DUCKS DUCKY DUCTS DUDES
DUELS DUETS DUKES DULLS DULLY DUMMY DUMPS DUMPY DUNCE DUNES DUNKS DUNNO DUOMO DUPED DUPES DUPLE
DURUM DUSKY DUSTS DUSTY DUVET DWARF DWELL DWELT DYADS DYERS DYING EAGER EAGLE EARED EARLS EARLY
EARNS EARNT EARTH EASED EASEL EASES EATEN EATER EAVES EBBED EBONY EBOOK ECLAT EDEMA EDGED EDGER EDGES
EDICT EDIFY EDITS EDUCE EERIE EGGED EGRET EIDER EIGHT EJECT EKING ELAND ELATE ELBOW ELDER ELECT
ELEGY ELFIN ELIDE ELITE ELOPE ELUDE ELVEN ELVER ELVES EMAIL EMBED EMBER EMCEE EMEND EMERY EMIRS
EMITS EMOJI EMOTE EMPTY ENACT ENDED ENDER ENDOW ENEMA ENEMY ENJOY ENNUI ENROL ENSUE ENTER ENTRY
ENVOY EPEES EPICS EPOCH EPOXY EQUAL EQUIP ERASE ERECT ERGOT ERODE ERRED ERROR ERUPT ESSAY ESTER
ETHER ETHIC ETHOS ETHYL EUROS EVADE EVENS EVENT EVERY EVICT EVILS EVOKE EWERS EXACT EXALT EXAMS EXCEL
EXECS EXERT EXILE EXIST EXITS EXPEL EXPOS EXTOL EXTRA EXUDE EXULT EYING EYRIE FABLE FACED FACES
FACET FACTS FADED FADES FAERY FAILS FAINT FAIRS FAIRY FAITH FAKED FAKER FAKES FAKIR FALLS FALSE
FAMED FAMES FANCY FANGS FARCE FARED FARES FARMS FARRO FASTS FATAL FATED FATES FATTY FAULT FAUNA
FAUNS FAVES FAVOR FAWNS FAXED FAXES FAYRE FAZED FAZES FEARS FEAST FEATS FECAL FEEDS FEELS FEIGN FEINT
FELLS FELON FELTS FEMUR FENCE FENDS FERAL FERNS FERNY FERRY FESTS FETAL FETAS FETCH FETED FETES FETID
FETUS FEUDS FEVER FEWER FEZES FIATS FIBER FIBRE FICHE FICHU FIEFS FIELD FIEND FIERY FIFES FIFTH FIFTY
FIGHT FILCH FILED FILER FILES FILET FILLS FILLY FILMS FILMY FILTH FINAL FINCH FINDS FINED FINER
FINES FINIS FINKS FINNY FIRED FIRES FIRMS FIRST FIRTH FISHY FISTS FITLY FIVER FIVES FIXED FIXER
FIXES FIZZY FJORD FLACK FLAGS FLAIL FLAIR FLAKE FLAKY FLAME FLANK FLANS FLAPS FLARE FLASH FLASK
FLATS FLAWS FLAYS FLEAS FLECK FLEES FLEET FLESH FLICK FLIER FLIES FLING FLINT FLIPS FLIRT FLITS
FLOAT FLOCK FLOES FLOGS FLOOD FLOOR FLOPS FLORA FLOSS FLOUR FLOUT FLOWN FLOWS FLUBS FLUES FLUFF
FLUID FLUKE FLUME FLUNG FLUNK FLUSH FLUTE FLYBY FLYER FOALS FOAMS FOAMY FOCAL FOCUS FOGEY FOGGY FOILS FOIST
FOLDS FOLIO FOLKS FOLLY FONTS FOODS FOOLS FOOTS FORAY FORCE FORDS FOREX FORGE FORGO FORKS FORMS
FORTE FORTH FORTS FORTY FORUM FOULS FOUND FOUNT FOURS FOVEA FOWLS FOXED FOXES FOYER FRAGS FRAIL
FRAME FRANC FRANK FRATS FRAUD FRAYS FREAK FREED FREER FREES FRESH FRETS FRIAR FRIED FRIER FRIES
FRILL FRISK FRIZZ FROCK FROGS FROND FRONT FROST FROTH FROWN FROZE FRUIT FRUMP FRYER FUDGE FUELS
FUGAL FUGUE FULLY FUMED FUMES FUNDS FUNGI FUNKY FUNNY FURLS FUROR FURRY FURZE FUSED FUSES FUSSY
FUSTY FUTON FUZZY GABBY GABLE GAFFE GAFFS GAGES GAILY GAINS GAITS GALAS GALES GALLS GAMED GAMER
GAMES GAMEY GAMIN GAMMA GAMUT GANGS GAOLS GAPED GAPER GAPES GARBS GASES GASPS GASSY GATED GATES
GATOR GAUDY GAUGE GAUNT GAUZE GAUZY GAVEL GAWKS GAWKY GAWPS GAYER GAZED GAZER GAZES GEARS GECKO
GEEKS GEEKY GEESE GELDS GELID GENES GENET GENIE GENII GENRE GENTS GENUS GEODE GEOID GERMS GETUP
GHOST GHOUL GIANT GIBED GIBES GIDDY GIFTS GIGUE GILDS GILLS GILTS GIMME GIRDS GIRLS GIRLY GIRTH
GISTS GIVEN GIVER GIVES GIZMO GLADE GLAND GLARE GLASS GLAZE GLEAM GLEAN GLEBE GLENS GLIDE GLINT
GLITZ GLOAT GLOBE GLOBS GLOOM GLOOP GLORY GLOSS GLOVE GLOWS GLUED GLUES GLUEY GLUGS GLUTS GLYPH
GNARL GNASH GNATS GNAWS GNOME GOADS GOALS GOATS GODLY GOERS GOFER GOING GOLDS GOLEM GOLFS GOLLY
GONER GONGS GONNA GONZO GOODS GOODY GOOEY GOOFS GOOFY GOONS GOOSE GORED GORES GORGE GORSE GOTHS
GOTTA GOUGE GOURD GOUTS GOUTY GOWNS GRABS GRACE GRADE GRADS GRAFT GRAIL GRAIN GRAMS GRAND GRANS
GRANT GRAPE GRAPH GRASP GRASS GRATE GRAVE GRAVY GRAYS GRAZE GREAT GREBE GREED GREEN GREET GREYS
GRIDS GRIEF GRIFT GRILL GRIME GRIMY GRIND GRINS GRIPE GRIPS GRIST GRITS GROAN GROAT GROIN GROOM
GROPE GROSS GROTS GROUP GROUT GROVE GROWL GROWN GROWS GRUBS GRUEL GRUFF GRUMP GRUNT GUANO GUARD
GUAVA GUESS GUEST GUIDE GUILD GUILE GUILT GUISE GULAG GULCH GULFS GULLS GULLY GULPS GUMBO GUMMY
GUNKY GUPPY GURUS GUSHY GUSTO GUSTS GUSTY GUTSY GYPED GYROS GYRUS HABIT HACKS HADST HAIKU HAILS
HAIRS HAIRY HAKES HALAL HALER HALLS HALOS HALTS HALVE HAMMY HANDS HANDY HANGS HANKS HANKY HAPPY
HARDY HARED HAREM HARES HARKS HARMS HARPS HARPY HARRY HARSH HARTS HASPS HASTE HASTY HATCH HATED
HATER HATES HAULS HAUNT HAUTE HAVEN HAVES HAVOC HAWED HAWKS HAZED HAZEL HAZER HAZES HEADS HEADY
HEALS HEAPS HEARD HEARS HEART HEATH HEATS HEAVE HEAVY HEDGE HEEDS HEELS HEFTS HEFTY HEIRS HEIST
HELIX HELLO HELMS HELOT HELPS HEMPS HENCE HENNA HERBS HERBY HERDS HERON HERTZ HEWED HEWER HEXED
HEXES HICKS HIDER HIDES HIGHS HIKED HIKER HIKES HILLS HILLY HILTS HINDS HINGE HINKY HINTS HIPPO
HIPPY HIRED HIRER HIRES HITCH HIVED HIVES HOAGY HOARD HOARY HOBBY HOBOS HOCKS HOIST HOKEY HOKUM
HOLDS HOLED HOLES HOLLY HOMED HOMER HOMES HOMEY HONED HONES HONEY HONKS HONOR HOOCH HOODS HOODY HOOEY
HOOFS HOOKS HOOKY HOOPS HOOTS HOPED HOPER HOPES HOPPY HORDE HORNS HORSE HORSY HOSED HOSES HOSTS
HOTEL HOTLY HOUND HOURS HOUSE HOVEL HOVER HOWDY HOWLS HUBBY HUFFS HUFFY HUGER HUING HULKS HULLO
HULLS HUMAN HUMID HUMOR HUMPH HUMPS HUMUS HUNCH HUNKS HUNKY HUNTS HURLS HURRY HURTS HUSKS HUSKY
HUTCH HYDRA HYDRO HYENA HYMNS HYPED HYPER HYPES HYRAX IAMBS ICHOR ICIER ICILY ICING ICONS IDEAL
IDEAS IDIOM IDIOT IDLED IDLER IDLES IDOLS IDYLL IGLOO ILEUM ILIAC ILLER IMAGE IMAGO IMAMS IMBUE
IMPEL IMPLY INANE INAPT INBOX INCUR INDEX INDIE INEPT INERT INFER INFIX INGOT INKED INKER INLAY
INLET INNER INPUT INSET INTEL INTER INTRO INURE IONIC IOTAS IRATE IRKED IRONS IRONY ISLES ISLET
ISSUE ITCHY ITEMS IVIED IVIES IVORY IXNAY JABOT JACKS JADED JADES JAILS JAMBS JAMMY JAUNT JAWED
JAZZY JEANS JEEPS JEERS JELLS JELLY JEMMY JERKS JERKY JESTS JETTY JEWEL JIBED JIBES JIFFY JILTS
JINNI JIVED JIVES JOCKS JOINS JOINT JOIST JOKED JOKER JOKES JOKEY JOLLY JOLTS JOULE JOUST JOWLS
JOWLY JUDGE JUDOS JUICE JUICY JULEP JUMBO JUMPS JUMPY JUNKS JUNTA JUROR JUTES KABOB KALES KANJI
KAPOK KAPPA KAPUT KARAT KARMA KARTS KAYAK KAZOO KEBAB KEELS KEENS KEEPS KEFIR KELPS KEMPT KENDO KERBS
KETCH KEYED KHAKI KICKS KIDDO KIDDY KILLS KILNS KILOS KILTS KINDA KINDS KINGS KINKS KINKY KIOSK
KITED KITES KITTY KIWIS KLUTZ KNACK KNAVE KNEAD KNEED KNEEL KNEES KNELL KNELT KNIFE KNITS KNOBS
KNOCK KNOLL KNOTS KNOWN KNOWS KNURL KOALA KOANS KOOKS KOOKY KORMA KRAAL KRILL KRONA KRONE KUDOS
KUDZU LABEL LABOR LACED LACER LACES LACKS LADED LADEN LADES LADLE LAGER LAIRD LAIRS LAITY LAKES
LAMAS LAMBS LAMER LAMPS LANCE LANDS LANES LANKY LAPEL LAPSE LARDS LARDY LARGE LARGO LARKS LARVA
LASED LASER LASES LASSI LASSO LASTS LATCH LATER LATEX LATHE LATHS LATTE LAUDS LAUGH LAVAS LAWNS
LAXER LAXLY LAYER LAZED LAZES LEACH LEADS LEAFS LEAFY LEAKS LEAKY LEANS LEANT LEAPS LEAPT LEARN
LEASE LEASH LEAST LEAVE LEDGE LEECH LEEKS LEERS LEERY LEFTS LEFTY LEGAL LEGGY LEGIT LEMMA LEMON
LEMUR LENDS LENTO LEPER LEVEE LEVEL LEVER LIANA LIARS LIBEL LICKS LIDOS LIEGE LIENS LIFER LIFTS
LIGHT LIKED LIKEN LIKES LILAC LILTS LIMBO LIMBS LIMES LIMEY LIMIT LIMNS LIMOS LIMPS LINED LINEN
LINER LINES LINGO LINKS LINTS LINTY LIONS LIPID LIPPY LISLE LISPS LISTS LITER LITHE LITHO LITRE
LIVED LIVEN LIVER LIVES LIVID LLAMA LOADS LOAFS LOAMS LOAMY LOANS LOATH LOBBY LOBED LOBES LOCAL
LOCHS LOCKS LOCUM LOCUS LODES LODGE LOESS LOFTS LOFTY LOGES LOGIC LOGIN LOGON LOGOS LOINS LOLLS LOLLY
LONER LONGS LOOFA LOOKS LOOMS LOONS LOONY LOOPS LOOPY LOOSE LOOTS LOPED LOPER LOPES LORDS LORIS
LORRY LOSER LOSES LOTTO LOTUS LOUPE LOUSE LOUSY LOUTS LOVED LOVER LOVES LOWED LOWER LOWLY LOYAL
LUAUS LUBED LUBES LUCID LUCKS LUCKY LUCRE LUFFS LUGES LULLS LUMEN LUMPS LUMPY LUNAR LUNCH LUNGE
LUNGS LUPIN LUPUS LURCH LURED LURES LUREX LURID LURKS LUSTS LUSTY LUTES LYCRA LYING LYMPH LYRES
LYRIC MACAW MACES MACHO MACRO MADAM MADLY MAFIA MAGES MAGIC MAGMA MAGUS MAIDS MAILS MAIMS MAINS
MAIZE MAJOR MAKER MAKES MALES MALLS MALTS MALTY MAMAS MAMBA MAMBO MAMMA MANED MANES MANGA MANGE MANGO
MANGY MANIA MANIC MANLY MANNA MANOR MANSE MANTA MAPLE MARCH MARES MARGE MARKS MARLS MARRY MARSH
MARTS MASER MASKS MASON MASTS MATCH MATED MATER MATES MATEY MATHS MATTE MATZO MAULS MAUVE MAVEN
MAXED MAXES MAXIM MAYBE MAYOR MAZES MEADS MEALS MEALY MEANS MEANT MEANY MEATS MEATY MECCA MEDAL
MEDIA MEDIC MEETS MELDS MELEE MELON MELTS MEMES MEMOS MENDS MENUS MEOWS MERCY MERER MERGE MERIT
MERRY MESAS MESON MESSY METAL METED METER METES METRE METRO MEWED MEWLS MIAOW MICAS MICRO MIDGE MIDST
MIENS MIFFS MIGHT MIKES MILER MILES MILKS MILKY MILLS MIMED MIMEO MIMES MIMIC MINCE MINDS MINED MINER
MINES MINIM MINIS MINKE MINKS MINOR MINTS MINTY MINUS MIRED MIRES MIRIN MIRTH MISER MISOS MISSY
MISTS MISTY MITER MITES MITRE MITTS MIXED MIXER MIXES MIXUP MOANS MOATS MOCHA MOCHI MOCKS MODAL
MODEL MODEM MODES MOGGY MOGUL MOIRE MOIST MOJOS MOLAR MOLDS MOLDY MOLES MOLTS MOMMA MOMMY MONEY
MONKS MONTH MOOCH MOODS MOODY MOOED MOOLA MOONS MOONY MOORS MOOSE MOOTS MOPED MOPER MOPES MOPEY
MORAL MORAY MOREL MORES MORPH MOSEY MOSSY MOTEL MOTES MOTET MOTHS MOTIF MOTOR MOTTO MOULD MOULT
MOUND MOUNT MOURN MOUSE MOUSY MOUTH MOVED MOVER MOVES MOVIE MOWED MOWER MUCKS MUCKY MUCUS MUDDY
MUFFS MUFTI MUGGY MULCH MULES MULLS MUMMY MUMPS MUNCH MUONS MURAL MURKY MUSED MUSER MUSES MUSHY
MUSIC MUSKS MUSKY MUSTS MUSTY MUTED MUTER MUTES MUTTS MUZZY MYRRH MYTHS NAANS NABOB NACHO NACRE NADIR
NAIAD NAILS NAIVE NAKED NAMED NAMER NAMES NANNA NANNY NAPES NAPPY NARES NARKS NASAL NASTY NATAL NATTY
NAVAL NAVEL NAVES NAVVY NEARS NEATH NECKS NEEDS NEEDY NEIGH NEONS NERDS NERDY NERVE NERVY NESTS
NEVER NEWEL NEWER NEWLY NEWSY NEWTS NEXUS NICER NICHE NICKS NIECE NIFTY NIGHT NINES NINJA NINNY
NINTH NIPPY NITER NITRE NITRO NITTY NIXED NIXES NOBLE NOBLY NODAL NODES NOELS NOHOW NOIRS NOISE
NOISY NOMAD NONCE NONET NOOKS NOONS NOOSE NORMS NORTH NOSED NOSES NOSEY NOTCH NOTED NOTES NOUNS
NOVAS NOVEL NOWAY NUDES NUDGE NUKED NUKES NUMBS NURSE NUTTY NYLON NYMPH OAKEN OARED OASES OASIS
OASTS OATEN OATER OATHS OBESE OBEYS OBOES OCCUR OCEAN OCHER OCHRE OCTAL OCTET ODDER ODDLY ODIUM
ODORS ODOUR OFFAL OFFER OFTEN OGLED OGLER OGLES OGRES OILED OILER OINKS OKAPI OKAYS OKRAS OLDEN
OLDER OLDIE OLIVE OMBRE OMEGA OMENS OMITS ONION ONSET OOHED OOMPH OOZED OOZES OPALS OPENS OPERA
OPINE OPIUM OPTED OPTIC ORALS ORATE ORBIT ORCAS ORDER OREAD ORGAN ORIEL OSIER OTHER OTTER OUGHT
OUNCE OUSEL OUSTS OUTDO OUTED OUTER OUTGO OUTRE OUTTA OUZEL OUZOS OVALS OVARY OVATE OVENS OVERS OVERT
OVINE OVOID OVULE OWING OWLET OWNED OWNER OXBOW OXIDE OZONE PACED PACER PACES PACKS PACTS PADDY
PADRE PAEAN PAGAN PAGED PAGER PAGES PAILS PAINS PAINT PAIRS PALED PALER PALES PALLS PALLY PALMS
PALMY PALSY PAMPA PANDA PANEL PANES PANGS PANIC PANKO PANSY PANTO PANTS PAPAL PAPAS PAPER PARCH
PARED PARER PARES PARKA PARKS PARKY PARRY PARSE PARTS PARTY PASHA PASSE PASTA PASTE PASTS PASTY
PATCH PATER PATES PATHS PATIO PATSY PATTY PAUSE PAVED PAVER PAVES PAWED PAWNS PAYEE PAYER PEACE
PEACH PEAKS PEAKY PEALS PEARL PEARS PEATS PEATY PECAN PECKS PEDAL PEEKS PEELS PEEPS PEERS PEEVE
PEKOE PELTS PENAL PENCE PENNE PENNY PEONS PEONY PEPPY PERCH PERIL PERKS PERKY PERMS PERRY PESKY
PESOS PESTO PESTS PETAL PETIT PETTY PEWEE PHASE PHIAL PHLOX PHONE PHONY PHOTO PIANO PICAS PICKS
PICKY PICOT PIECE PIERS PIETY PIGGY PIKER PIKES PILAF PILAU PILED PILES PILLS PILOT PINCH PINED
PINES PINEY PINGS PINKS PINKY PINNY PINTO PINTS PINUP PIOUS PIPED PIPER PIPES PIPIT PIQUE PISTE
PITAS PITCH PITHS PITHY PITON PITTA PIVOT PIXEL PIXIE PIZZA PLACE PLAID PLAIN PLAIT PLANE PLANK PLANS
PLANT PLASH PLATE PLAYS PLAZA PLEAD PLEAS PLEAT PLIED PLIER PLIES PLINK PLODS PLONK PLOPS PLOTS
PLOWS PLOYS PLUCK PLUGS PLUMB PLUME PLUMP PLUMS PLUNK PLUSH POACH PODGY POEMS POESY POETS POINT
POISE POKED POKER POKES POKEY POLAR POLED POLES POLIO POLKA POLLS POLOS POLYP POMPS PONDS POOCH
POOLS POPES POPPY POPUP PORCH PORED PORES PORKY PORTS POSED POSER POSES POSIT POSSE POSTS POTTO
POTTY POUCH POUND POURS POUTS POUTY POWER POXES PRAMS PRANK PRATE PRAWN PRAYS PREEN PREPS PRESS
PREYS PRICE PRICK PRICY PRIDE PRIED PRIES PRIGS PRIME PRIMP PRINT PRION PRIOR PRISE PRISM PRIVY
PRIZE PROBE PRODS PROFS PROMO PROMS PRONE PRONG PROOF PROPS PROSE PROSY PROUD PROVE PROWL PROWS
PROXY PRUDE PRUNE PSALM PSHAW PSYCH PUCKS PUDGY PUFFS PUFFY PUKED PUKES PULLS PULPS PULPY PULSE
PUMAS PUMPS PUNCH PUNKS PUNTS PUPAE PUPAL PUPIL PUPPY PUREE PURER PURGE PURLS PURRS PURSE PUSHY
PUTTS PUTTY PYLON PYRES QUACK QUADS QUAFF QUAIL QUAKE QUALM QUARK QUART QUASH QUASI QUAYS QUEEN
QUEER QUELL QUERY QUEST QUEUE QUICK QUIET QUIFF QUILL QUILT QUINT QUIPS QUIRK QUITE QUITS QUOIT
QUOTA QUOTE QUOTH RABBI RABID RACED RACER RACES RACKS RADAR RADII RADIO RADIX RADON RAFTS RAGAS
RAGED RAGES RAIDS RAILS RAINS RAINY RAISE RAITA RAJAH RAJAS RAKED RAKER RAKES RALLY RAMEN RAMPS
RANCH RANDS RANDY RANGE RANGY RANKS RANTS RAPID RARER RASPS RASPY RATED RATER RATES RATIO RATTY
RAVED RAVEL RAVEN RAVER RAVES RAWER RAYED RAYON RAZED RAZES RAZOR REACH REACT READS READY REALM
REAMS REAPS REARM REARS REBAR REBEL REBUS REBUT RECAP RECCE RECON RECTO RECUR RECUT REDID REDLY
REDOX REDYE REEDS REEDY REEFS REEKS REELS REEVE REFED REFER REFIT REFRY REGAL REHAB REIFY REIGN
REINS RELAX RELAY RELET RELIC RELIT REMAP REMIT REMIX RENAL RENDS RENEW RENTS REPAY REPEL REPIN
REPLY REPOS REPOT RERAN RERIG RERUN RESAW RESET RESEW RESIN RESIT RESOW RESTS RETAG RETCH RETIE
RETRO RETRY REUSE REVEL REVET REVUE REWED REWET REWON RHEAS RHEUM RHINO RHYME RIALS RICER RICES
RICIN RIDER RIDES RIDGE RIDGY RIFFS RIFLE RIFTS RIGHT RIGID RIGOR RILED RILES RILLS RIMED RIMES RINDS
RINGS RINKS RINSE RIOTS RIPEN RIPER RISEN RISER RISES RISKS RISKY RITES RITZY RIVAL RIVER RIVET
ROACH ROADS ROAMS ROANS ROARS ROAST ROBED ROBES ROBIN ROBOT ROCKS ROCKY RODEO ROGUE ROILS ROLES
ROLLS ROMPS RONDO ROODS ROOFS ROOKS ROOMS ROOMY ROOST ROOTS ROOTY ROPED ROPER ROPES ROPEY ROSES
ROSIN ROTAS ROTIS ROTOR ROUGE ROUGH ROUND ROUSE ROUST ROUTE ROUTS ROVED ROVER ROVES ROWAN ROWDY
ROWED ROWEL ROWER ROYAL RUBLE RUDDY RUDER RUFFS RUGBY RUING RUINS RULED RULER RULES RUMBA RUMMY
RUMOR RUMPS RUNES RUNGS RUNIC RUNNY RUNTS RUNTY RUPEE RURAL RUSES RUSHY RUSKS RUSTS RUSTY SABER
SABLE SABOT SABRE SACKS SADLY SAFER SAFES SAGAS SAGER SAGES SAGGY SAGOS SAHIB SAILS SAINT SAITH
SAKES SALAD SALES SALLY SALON SALSA SALTS SALTY SALVE SALVO SAMBA SAMEY SANDS SANDY SANER SAPPY
SAREE SARGE SARIN SARIS SASSY SATED SATES SATIN SATYR SAUCE SAUCY SAUNA SAUTE SAVED SAVER SAVES
SAVOR SAVOY SAVVY SAWED SAXES SAYER SCABS SCALD SCALE SCALP SCALY SCAMP SCAMS SCANS SCANT SCARE
SCARF SCARP SCARS SCARY SCAUP SCENE SCENT SCHWA SCION SCOFF SCOLD SCONE SCOOP SCOOT SCOPE SCORE
SCORN SCOUR SCOUT SCOWL SCOWS SCRAM SCRAP SCREE SCREW SCRIM SCRIP SCROD SCRUB SCRUM SCUBA SCUDS
SCUFF SCULL SEALS SEAMS SEAMY SEARS SEATS SECTS SEDAN SEDER SEDGE SEDGY SEDUM SEEDS SEEDY SEEKS
SEEMS SEEPS SEERS SEGUE SEINE SEIZE SELLS SEMIS SENDS SENNA SENOR SENSE SEPAL SEPIA SEPTA SERFS
SERGE SERIF SERUM SERVE SERVO SETAE SETUP SEVEN SEVER SEWED SEWER SHACK SHADE SHADS SHADY SHAFT
SHAHS SHAKE SHAKY SHALE SHALL SHALT SHAME SHAMS SHANK SHAPE SHARD SHARE SHARK SHARP SHAVE SHAWL
SHEAF SHEAR SHEDS SHEEN SHEEP SHEER SHEET SHEIK SHELF SHELL SHIED SHIER SHIES SHIFT SHILL SHIMS
SHINE SHINS SHINY SHIPS SHIRE SHIRK SHIRT SHOAL SHOCK SHOED SHOES SHOJI SHONE SHOOK SHOOS SHOOT
SHOPS SHORE SHORN SHORT SHOTS SHOUT SHOVE SHOWN SHOWS SHOWY SHRED SHREW SHRUB SHRUG SHUCK SHUNS
SHUNT SHUSH SHUTS SHYER SHYLY SIBYL SIDED SIDES SIDLE SIEGE SIEVE SIFTS SIGHS SIGHT SIGIL SIGMA
SIGNS SILKS SILKY SILLS SILLY SILOS SILTS SILTY SINCE SINES SINEW SINGE SINGS SINKS SINUS SIRED
SIREN SIRES SISAL SITAR SITED SITES SITUP SIXES SIXTH SIXTY SIZED SIZER SIZES SKATE SKEET SKEIN SKEWS SKIDS
SKIED SKIER SKIES SKIFF SKILL SKIMP SKIMS SKINK SKINS SKIPS SKIRT SKITS SKIVE SKULK SKULL SKUNK
SLABS SLACK SLAIN SLAKE SLAMS SLANG SLANT SLAPS SLASH SLATE SLATS SLAVE SLAWS SLAYS SLEDS SLEEK
SLEEP SLEET SLEPT SLEWS SLICE SLICK SLIDE SLIER SLIME SLIMS SLIMY SLING SLINK SLIPS SLITS SLOBS
SLOES SLOGS SLOOP SLOPE SLOPS SLOSH SLOTH SLOTS SLOWS SLUGS SLUMP SLUMS SLUNG SLUNK SLURP SLURS
SLUSH SLYER SLYLY SMACK SMALL SMART SMASH SMEAR SMELL SMELT SMILE SMIRK SMITE SMITH SMOCK SMOGS
SMOKE SMOKY SMOLT SMOTE SNACK SNAFU SNAGS SNAIL SNAKE SNAKY SNAPS SNARE SNARF SNARK SNARL SNEAK
SNEER SNIDE SNIFF SNIPE SNIPS SNOBS SNOOD SNOOP SNOOT SNORE SNORT SNOUT SNOWS SNOWY SNUBS SNUCK
SNUFF SOAKS SOAPS SOAPY SOARS SOBER SOCKS SODAS SOFAS SOFTY SOGGY SOILS SOLAR SOLED SOLES SOLID
SOLOS SOLVE SONAR SONGS SONIC SONNY SOOTH SOOTY SOPPY SORER SORES SORRY SORTA SORTS SOUGH SOULS
SOUND SOUPS SOUPY SOURS SOUSE SOUTH SOWED SOWER SPACE SPADE SPAKE SPAMS SPANK SPANS SPARE SPARK
SPARS SPASM SPATE SPATS SPAWN SPAYS SPEAK SPEAR SPECK SPECS SPEED SPELL SPELT SPEND SPENT SPEWS
SPICE SPICY SPIED SPIEL SPIES SPIKE SPIKY SPILL SPILT SPINE SPINS SPINY SPIRE SPITE SPITS SPLAT
SPLAY SPLIT SPOIL SPOKE SPOOF SPOOK SPOOL SPOON SPOOR SPORE SPORT SPOTS SPOUT SPRAT SPRAY SPREE
SPRIG SPUDS SPURN SPURS SPURT SQUAB SQUAD SQUAT SQUIB SQUID STABS STACK STAFF STAGE STAGS STAGY
STAID STAIN STAIR STAKE STALE STALK STALL STAMP STAND STANK STAPH STARE STARK STARS START STASH
STATE STATS STAVE STAYS STEAD STEAK STEAL STEAM STEED STEEL STEEP STEER STEIN STELE STEMS STENO
STENT STEPS STERN STEWS STICK STIES STIFF STILE STILL STILT STING STINK STINT STIRS STOAT STOCK STOIC
STOKE STOLE STOMA STOMP STONE STONY STOOD STOOL STOOP STOPS STORE STORK STORM STORY STOUT STOVE
STOWS STRAP STRAW STRAY STREP STREW STRIP STROP STRUM STRUT STUBS STUCK STUDS STUDY STUFF STUMP
STUNG STUNK STUNS STUNT STUPA STYES STYLE SUAVE SUCKS SUDSY SUEDE SUGAR SUING SUITE SUITS SULKS SULKY
SULLY SUMAC SUMOS SUMPS SUNNY SUNUP SUPER SURER SURFS SURGE SURLY SUSHI SWABS SWAIN SWALE SWAMI
SWAMP SWANK SWANS SWAPS SWARD SWARM SWATH SWATS SWAYS SWEAR SWEAT SWEDE SWEEP SWEET SWELL SWEPT
SWIFT SWIGS SWILL SWIMS SWINE SWING SWIPE SWIRL SWISH SWOON SWOOP SWORD SWORE SWORN SWOTS SWUNG
SYLPH SYNCS SYNOD SYNTH SYRUP TABBY TABLE TABOO TABOR TACIT TACKS TACKY TACOS TAFFY TAIGA TAIKO
TAILS TAINT TAKEN TAKER TAKES TAKIN TALCS TALES TALKS TALKY TALLY TALON TALUS TAMED TAMER TAMES
TAMPS TANGO TANGS TANGY TANKS TANSY TAPAS TAPED TAPER TAPES TAPIR TARDY TARES TARNS TAROS TAROT
TARPS TARRY TARTS TASER TASKS TASTE TASTY TATER TATTY TAUNT TAUPE TAWNY TAXED TAXER TAXES TAXIS
TAXON TEACH TEAKS TEALS TEAMS TEARS TEARY TEASE TEATS TECHS TECHY TEDDY TEEMS TEENS TEENY TEETH
TELCO TELEX TELLS TELLY TEMPI TEMPO TEMPS TEMPT TENDS TENET TENON TENOR TENSE TENTH TENTS TEPEE
TEPID TERMS TERNS TERRA TERRY TERSE TESTS TESTY TEXTS THANE THANK THAWS THEFT THEIR THEME THERE
THESE THETA THICK THIEF THIGH THINE THING THINK THINS THIRD THONG THORN THOSE THREE THREW THRIP
THROB THROE THROW THRUM THUDS THUGS THUMB THUMP THUNK THYME TIARA TIBIA TICKS TIDAL TIDED TIDES TIERS
TIFFS TIGER TIGHT TIKIS TILDE TILED TILER TILES TILLS TILTH TILTS TIMED TIMER TIMES TIMID TINEA
TINED TINES TINGE TINNY TINTS TIPSY TIRED TIRES TIROS TITAN TITER TITHE TITLE TITRE TIZZY TOADS
TOADY TOAST TOCKS TODAY TODDY TOFUS TOGAS TOILE TOILS TOKEN TOKES TOLLS TOMBS TOMES TONAL TONED
TONER TONES TONGS TONIC TONNE TOOLS TOONS TOOTH TOOTS TOPAZ TOPER TOPIC TOQUE TORCH TORSI TORSO
TORTE TORTS TORUS TOTAL TOTED TOTEM TOTES TOUCH TOUGH TOURS TOUTS TOWED TOWEL TOWER TOWNS TOXIC
TOXIN TOYED TRACE TRACK TRACT TRADE TRAIL TRAIN TRAIT TRAMP TRAMS TRANS TRAPS TRASH TRAWL TRAYS
TREAD TREAT TREES TREKS TREND TRESS TREWS TRIAD TRIAL TRIBE TRICE TRICK TRIED TRIER TRIES TRIKE
TRILL TRIMS TRINE TRIOS TRIPE TRIPS TRITE TROLL TROMP TROOP TROPE TROTH TROTS TROUT TROVE TRUCE
TRUCK TRUER TRUGS TRULY TRUMP TRUNK TRUSS TRUST TRUTH TRYST TSARS TUBAL TUBAS TUBBY TUBED TUBER
TUBES TUCKS TUFTS TULIP TUMID TUMMY TUMOR TUNAS TUNED TUNER TUNES TUNIC TUPLE TURBO TURFS TURNS
TUSKS TUTEE TUTOR TUTUS TUXES TWAIN TWANG TWEAK TWEED TWEEN TWEET TWERP TWICE TWIGS TWILL TWINE
TWINS TWIRL TWIST TWITS TWIXT TYING TYKES TYPED TYPES TYPOS TYRES TYROS TZARS UDDER ULCER ULNAE ULNAR
ULTRA UMAMI UMBEL UMBER UMBRA UNARM UNBAR UNBOX UNCAP UNCLE UNCUT UNDER UNDID UNDUE UNFED UNFIT
UNFIX UNHIP UNIFY UNION UNITE UNITS UNITY UNJAM UNLIT UNMAN UNMET UNPEG UNPIN UNRIG UNSAY UNSET
UNTAG UNTIE UNTIL UNWED UNZIP UPEND UPPED UPPER UPSET URBAN URGED URGER URGES URINE USAGE USERS
USHER USING USUAL USURP USURY UTERI UTTER UVULA VAGUE VALES VALET VALID VALOR VALUE VALVE VAMPS
VANED VANES VAPED VAPES VAPID VAPOR VASES VAULT VAUNT VEERS VEGAN VEILS VEINS VEINY VELAR VELDT
VENAL VENDS VENOM VENTS VENUE VERBS VERGE VERSE VERSO VERVE VESTS VETCH VEXED VEXES VIALS VIAND VIBES
VICAR VICES VICHY VIDEO VIEWS VIGIL VIGOR VILER VILLA VINCA VINES VINYL VIOLA VIOLS VIPER VIRAL
VIREO VIRUS VISAS VISES VISIT VISOR VISTA VITAE VITAL VITAS VIVID VIXEN VLOGS VOCAB VOCAL VODKA
VOGUE VOICE VOIDS VOILA VOILE VOLES VOLTS VOMIT VOTED VOTER VOTES VOUCH VOWED VOWEL VYING WACKY
WADED WADER WADES WADIS WAFER WAFTS WAGED WAGER WAGES WAGON WAIFS WAILS WAINS WAIST WAITS WAIVE
WAKED WAKEN WAKES WALKS WALLS WALTZ WANDS WANED WANES WANLY WANNA WANTS WARDS WARES WARMS WARNS
WARPS WARTS WARTY WASHY WASPS WASPY WASTE WATCH WATER WATTS WAVED WAVER WAVES WAXED WAXEN WAXER
WAXES WEALS WEANS WEARS WEARY WEAVE WEDGE WEEDS WEEDY WEEKS WEENY WEEPS WEEPY WEFTS WEIGH WEIRD
WEIRS WELDS WELLS WELLY WELTS WENCH WENDS WHACK WHALE WHAMS WHARF WHEAL WHEAT WHEEL WHELK WHELM
WHELP WHERE WHETS WHICH WHIFF WHILE WHIMS WHINE WHINY WHIPS WHIRL WHIRR WHIRS WHISH WHISK WHIST WHITE
WHIZZ WHOLE WHOOP WHORL WHOSE WHOSO WHUMP WICKS WIDEN WIDER WIDOW WIDTH WIELD WIGHT WIKIS WILDS WILED
WILES WILLS WILTS WIMPS WIMPY WINCE WINCH WINDS WINDY WINED WINES WINGS WINKS WINOS WIPED WIPER
WIPES WIRED WIRES WISER WISPS WISPY WITCH WITTY WIVES WODGE WOKEN WOLDS WOLFS WOMAN WOMBS WOMEN
WONKY WONTS WOODS WOODY WOOED WOOER WOOFS WOOLS WOOLY WOOZY WORDS WORDY WORKS WORLD WORMS WORMY
WORRY WORSE WORST WORTH WORTS WOULD WOUND WOVEN WOWED WRACK WRAPS WRATH WREAK WRECK WRENS WREST
WRIER WRING WRIST WRITE WRITS WRONG WROTE WRUNG WRYLY WURST XENON XYLEM YACHT YAHOO YANKS YAPPY
YARDS YARNS YAWED YAWLS YAWNS YAWPS YEARN YEARS YEAST YELLS YELPS YENTA YESES YETIS YIELD YIKES
YODEL YOGAS YOGIS YOKED YOKEL YOKES YOLKS YOUNG YOURS YOUTH YOWLS YOYOS YUCCA YUCKY YULES YUMMY YURTS
ZEALS ZEBRA ZEROS ZESTS ZESTY ZILCH ZINCS ZINES ZINGS ZINGY ZIPPY ZONAL ZONED ZONES ZONKS ZOOMS

ABACUS ABASED ABASES ABATED ABATES ABBESS ABBEYS ABBOTS ABHORS ABIDED ABIDES ABJECT ABLATE ABLAZE ABLEST
ABOARD ABODES ABORTS ABOUND ABRADE ABROAD ABRUPT ABSEIL ABSENT ABSORB ABSURD ABUSED ABUSER ABUSES
ACACIA ACCEDE ACCENT ACCEPT ACCESS ACCORD ACCOST ACCRUE ACCUSE ACETIC ACHING ACIDIC ACIDLY ACORNS
ACQUIT ACROSS ACTING ACTION ACTIVE ACTORS ACTUAL ACUITY ACUMEN ACUTER ADAGES ADAGIO ADAPTS ADDEND
ADDERS ADDICT ADDING ADDLED ADDLES ADDUCE ADEPTS ADHERE ADIEUS ADJOIN ADJURE ADJUST ADMINS ADMIRE
ADMITS ADOBES ADOPTS ADORED ADORER ADORES ADORNS ADRIFT ADROIT ADSORB ADULTS ADVENT ADVERB ADVERT
ADVICE ADVISE AERATE AERIAL AFFAIR AFFECT AFFIRM AFFORD AFFRAY AFIELD AFLAME AFLOAT AFRAID AFRESH AGATES
AGAVES AGEING AGENCY AGENDA AGENTS AGHAST AGLEAM AGREED AGREES AIDING AILING AIMING AIRBAG AIRBED
AIRIER AIRILY AIRING AIRMAN AIRMEN AIRWAY AISLES AKIMBO ALARMS ALBEIT ALBINO ALBUMS ALCOVE ALDERS
ALERTS ALIBIS ALIENS ALIGHT ALIGNS ALKALI ALLAYS ALLEGE ALLEYS ALLIED ALLIES ALLOTS ALLOWS ALLOYS
ALLUDE ALLURE ALMOND ALMOST ALOHAS ALPACA ALPHAS ALPINE ALTARS ALTERS ALUMNA ALUMNI ALWAYS AMAZED
AMAZES AMAZON AMBERS AMBLED AMBLES AMBUSH AMENDS AMIDST AMIGOS AMOEBA AMORAL AMOUNT AMPERE AMPLER
AMULET AMUSED AMUSES ANALOG ANCHOR ANEMIA ANEMIC ANGELS ANGERS ANGINA ANGLED ANGLER ANGLES ANGORA
ANIMAL ANIMES ANIMUS ANIONS ANISES ANKLES ANKLET ANNALS ANNEAL ANNOYS ANNUAL ANNULS ANODES ANOINT
ANOMIE ANORAK ANSWER ANTHEM ANTHER ANTICS ANTLER ANVILS ANYHOW ANYONE ANYWAY AORTAS AORTIC APATHY APEXES
APHIDS APIARY APIECE APLOMB APOGEE APPALL APPEAL APPEAR APPEND APPLES APRONS APTEST ARABLE ARBORS
ARBOUR ARCADE ARCANA ARCANE ARCHED ARCHER ARCHES ARCHLY ARCING ARCTIC ARDENT ARDORS ARDOUR ARENAS
ARGENT ARGOSY ARGOTS ARGUED ARGUER ARGUES ARGYLE ARIGHT ARISEN ARISES ARMADA ARMFUL ARMIES ARMING
ARMLET ARMORS ARMORY ARMOUR ARMPIT AROMAS AROSED AROSES AROUND AROUSE ARRANT ARRAYS ARREAR ARREST
ARRIVE ARROWS ARSONS ARTERY ARTFUL ARTIST ASCEND ASCENT ASCOTS ASHORE ASHRAM ASIDES ASKING ASLANT
ASLEEP ASPECT ASPENS ASPICS ASPIRE ASSAIL ASSAYS ASSENT ASSERT ASSESS ASSETS ASSIGN ASSIST ASSIZE
ASSORT ASSUME ASSURE ASTERN ASTERS ASTHMA ASTRAL ASTRAY ASTUTE ASYLUM ATOLLS ATOMIC ATONAL ATONED
ATONES ATRIUM ATTACH ATTACK ATTAIN ATTEND ATTEST ATTICS ATTIRE ATTUNE AUBURN AUDIOS AUDITS AUGERS
AUGURS AUGURY AUGUST AUNTIE AURORA AUTHOR AUTISM AUTUMN AVAILS AVATAR AVENGE AVENUE AVERSE AVERTS
AVIARY AVIDLY AVOIDS AVOWAL AVOWED AWAITS AWAKED AWAKEN AWAKES AWARDS AWEIGH AWHILE AWNING AWOKEN
AXIOMS AZALEA AZURES BAAING BABBLE BABIED BABIES BABOON BACKED BACKER BACKUP BACONS BADDIE BADGED BADGER
BADGES BAFFLE BAGELS BAGFUL BAGGED BAGGER BAILED BAILEY BAITED BAKERS BAKERY BAKING BALDER BALDLY BALEEN
BALERS BALING BALKED BALLAD BALLED BALLET BALLOT BALSAM BAMBOO BANANA BANDED BANDIT BANGED BANGER
BANGLE BANISH BANJOS BANKED BANKER BANNED BANNER BANTAM BANTER BANYAN BAOBAB BARBED BARBEL BARBER
BARELY BAREST BARFED BARFLY BARGED BARGES BARING BARIUM BARKED BARKER BARLEY BARMAN BARMEN BARONS
BARONY BARQUE BARRED BARREL BARREN BARRIO BARROW BARTER BASALT BASELY BASEST BASHED BASHES BASICS BASILS
BASING BASINS BASKED BASKET BASSES BASSET BASTED BASTES BATHED BATHER BATHES BATHOS BATING BATONS
BATTED BATTEN BATTER BATTLE BAUBLE BAWLED BAYING BAYOUS BAZAAR BEACON BEADED BEADLE BEAGLE BEAKED
BEAKER BEAMED BEANIE BEARDS BEARER BEASTS BEATEN BEATER BEAUTY BEAVER BECALM BECAME BECKON BECOME
BEDBUG BEDDED BEDECK BEDLAM BEDPAN BEDSIT BEEFED BEEPED BEEPER BEETLE BEFALL BEFELL BEFITS BEFORE
BEFOUL BEGETS BEGGAR BEGGED BEGINS BEGONE BEHALF BEHAVE BEHEAD BEHELD BEHEST BEHIND BEHOLD BEINGS BELFRY
BELIED BELIEF BELIES BELLED BELLES BELLOW BELONG BELTED BELUGA BEMOAN BEMUSE BENDER BENIGN BENUMB
BERATE BEREFT BERETS BERTHS BESEEM BESETS BESIDE BESTED BESTIR BESTOW BETAKE BETIDE BETRAY BETTER
BETTOR BEVELS BEVIES BEWARE BEYOND BEZELS BIASED BIASES BIBLES BICARB BICEPS BICKER BIDDED BIDDEN
BIDDER BIDETS BIDING BIFFED BIGAMY BIGGER BIGGIE BIGHTS BIGOTS BIGWIG BIJOUS BIKERS BIKING BIKINI BILGES
BILKED BILLED BILLET BILLOW BINARY BINDER BINGED BINGES BINGOS BINNED BIOGAS BIOMES BIONIC BIOPIC
BIOPSY BIOTIC BIPEDS BIRDIE BIRTHS BISECT BISHOP BISQUE BISTRO BITERS BITING BITMAP BITTEN BITTER
BLACKS BLADES BLAMED BLAMES BLANCH BLANKS BLARED BLARES BLASTS BLAZED BLAZER BLAZES BLAZON BLEACH
BLEARY BLEATS BLEEDS BLEEPS BLENCH BLENDS BLIGHT BLIMEY BLIMPS BLINDS BLINKS BLITHE BLOATS BLOBBY BLOCKS
BLOKES BLONDE BLONDS BLOODS BLOODY BLOOMS BLOTCH BLOUSE BLOWER BLUEST BLUFFS BLUING BLUISH BLUNTS
BLURBS BLURRY BLURTS BOARDS BOASTS BOATED BOATER BOBBED BOBBIN BOBBLE BOBCAT BODEGA BODGED BODGES BODICE BODIED
BODIES BODILY BODING BODKIN BOFFIN BOGEYS BOGGED BOGGLE BOGIES BOILED BOILER BOLDER BOLDLY BOLERO
BOLTED BOMBED BOMBER BONBON BONDED BONGOS BONIER BONING BONKED BONNET BONSAI BOOGIE BOOING BOOKED
BOOKIE BOOMED BOOMER BOOSTS BOOTED BOOTEE BOOTHS BOOTIE BOOZED BOOZER BOOZES BOPPED BORDER BOREAL
BORERS BORING BORROW BOSOMS BOSSED BOSSES BOSUNS BOTANY BOTHER BOTTLE BOTTOM BOUGHS BOUGHT BOUNCE
BOUNCY BOUNDS BOUNTY BOVINE BOWELS BOWERS BOWING BOWLED BOWLER BOWMAN BOWMEN BOXCAR BOXERS BOXING BOYISH
BRACED BRACER BRACES BRACTS BRAIDS BRAINS BRAINY BRAISE BRAKED BRAKES BRANCH BRANDS BRANDY BRASSY BRATTY
BRAVED BRAVER BRAVES BRAVOS BRAWLS BRAWNY BRAYED BRAZEN BREACH BREADS BREAKS BREAMS BREAST BREATH
BREECH BREEDS BREEZE BREEZY BREVES BREWED BREWER BRIARS BRIBED BRIBES BRICKS BRIDAL BRIDES BRIDGE
BRIDLE BRIEFS BRIGHT BRINED BRINES BRINGS BRINKS BROACH BROGUE BROILS BROKEN BROKER BROLLY BRONCO
BRONZE BROOCH BROODS BROODY BROOKS BROOMS BROTHS BROWNS BROWSE BRUINS BRUISE BRUNCH BRUTAL BRUTES
BUBBLE BUBBLY BUCKED BUCKET BUCKLE BUDDED BUDGED BUDGES BUDGET BUDGIE BUFFED BUFFER BUFFET BUGGED
BUGLED BUGLER BUGLES BUILDS BULBUL BULGED BULGES BULKED BULLET BUMBLE BUMMED BUMMER BUMPED BUMPER
BUNDLE BUNGED BUNGEE BUNGLE BUNION BUNKED BUNKER BUNTED BUOYED BURBLE BURDEN BUREAU BURGER BURGLE
BURIAL BURIED BURIES BURLAP BURNED BURNER BURPED BURROS BURROW BURSAR BURSTS BUSBOY BUSHEL BUSHES
BUSIED BUSIER BUSIES BUSILY BUSKED BUSKER BUSSED BUSTED BUSTER BUSTLE BUTANE BUTLER BUTTED BUTTER
BUTTES BUTTON BUYERS BUYING BUYOUT BUZZED BUZZER BUZZES BYGONE BYLAWS BYLINE BYPASS BYPLAY BYWAYS BYWORD CABALS
CABANA CABBED CABBIE CABINS CABLED CABLES CACAOS CACHED CACHES CACHET CACKLE CACTUS CADDIE CADETS
CADGED CADGER CADGES CADRES CAFTAN CAGILY CAGING CAIMAN CAIRNS CAJOLE CAKING CALICO CALIPH CALLED
CALLER CALLOW CALLUS CALMED CALMER CALMLY CALVED CALVES CAMBER CAMELS CAMEOS CAMERA CAMPED CAMPER
CAMPUS CANALS CANAPE CANARD CANARY CANCAN CANCEL CANCER CANDID CANDLE CANDOR CANINE CANING CANKER
CANNED CANNON CANNOT CANOED CANOES CANONS CANOPY CANTER CANTOR CANTOS CANVAS CANYON CAPERS CAPFUL
CAPONS CAPPED CAPTOR CARAFE CARATS CARBON CARBOY CARDED CAREEN CAREER CARERS CARESS CARETS CARGOS
CARIES CARING CARNAL CAROBS CAROLS CARPAL CARPED CARPEL CARPET CARREL CARROT CARTED CARTEL CARTER
CARTON CARVED CARVER CARVES CASEIN CASHED CASHES CASHEW CASING CASINO CASKET CASSIA CASTER CASTES
CASTLE CASTOR CASUAL CATCHY CATERS CATGUT CATION CATKIN CATNAP CATNIP CATSUP CATTLE CAUCUS CAUDAL
CAUGHT CAULKS CAUSAL CAUSED CAUSES CAVEAT CAVERN CAVIAR CAVING CAVITY CAVORT CAWING CEASED CEASES CEDARS
CEDING CELEBS CELERY CELLAR CELLOS CEMENT CENSER CENSOR CENSUS CENTER CENTRE CEREAL CERISE CERVIX CHAFED
CHAFES CHAINS CHAIRS CHAISE CHALET CHALKS CHALKY CHAMPS CHANCE CHANCY CHANGE CHANTS CHAPEL CHARDS
CHARGE CHARMS CHARTS CHASED CHASER CHASES CHASMS CHASTE CHATTY CHEATS CHECKS CHEEKS CHEEKY CHEEPS
CHEERS CHEERY CHEESE CHEESY CHEQUE CHERRY CHERUB CHESTS CHEWED CHEWER CHICHI CHICKS CHICLY CHIDED
CHIDES CHIEFS CHILIS CHILLI CHILLS CHILLY CHIMED CHIMES CHIMPS CHINOS CHINTZ CHIPPY CHIRPS CHIRPY CHISEL
CHITIN CHIVES CHOCKS CHOICE CHOIRS CHOKED CHOKER CHOKES CHOMPS CHOOSE CHOOSY CHOPPY CHORAL CHORDS
CHORES CHORUS CHOSEN CHOWED CHROME CHUBBY CHUCKS CHUMMY CHUMPS CHUNKS CHUNKY CHURCH CHURLS CHURNS
CHURRO CHUTES CICADA CIDERS CIGARS CINDER CINEMA CIPHER CIRCLE CIRCUS CIRRUS CITIES CITING CITRIC
CITRON CITRUS CIVETS CIVICS CLACKS CLAIMS CLAMMY CLAMOR CLAMPS CLANGS CLANKS CLARET CLASPS CLASSY
CLAUSE CLAWED CLAYEY CLEANS CLEARS CLEATS CLEAVE CLEFTS CLENCH CLERGY CLERIC CLERKS CLEVER CLICHE
CLICKS CLIENT CLIFFS CLIMAX CLIMBS CLIMES CLINCH CLINGS CLINGY CLINIC CLINKS CLIQUE CLOAKS CLOCHE
CLOCKS CLONED CLONES CLOSED CLOSER CLOSES CLOSET CLOTHE CLOTHS CLOUDS CLOUDY CLOUTS CLOVEN CLOVER
CLOVES CLOWNS CLOYED CLUCKS CLUING CLUMPS CLUMPY CLUMSY CLUNKS CLUNKY CLUTCH COALED COARSE COASTS
COATED COAXED COAXES COBALT COBBLE COBRAS COBWEB COCCYX COCKED COCKLE COCOAS COCOON CODDLE CODERS
CODGER CODIFY CODING CODONS COERCE COEVAL COFFEE COFFER COFFIN COGENT COGNAC COHEIR COHERE COHORT
COILED COINED COINER COLDER COLDLY COLLAR COLLIE COLONS COLONY COLORS COLOUR COLUMN COMBAT COMBED
COMBER COMBOS COMEDY COMELY COMERS COMETS COMFIT COMICS COMING COMMAS COMMIT COMMON COMPEL COMPLY
CONCUR CONDOR CONDOS CONFAB CONFER CONGAS CONGER CONKED CONKER CONNED CONSUL CONVEX CONVEY CONVOY
COOING COOKED COOKER COOKIE COOLED COOLER COOLLY COOPED COOPER COOTIE COPIED COPIER COPIES COPING
COPPED COPPER COPSES COPTER COPULA CORALS CORBEL CORDED CORDON CORGIS CORING CORKED CORNEA CORNED CORNER
CORNET CORONA CORPSE CORPUS CORRAL CORSET CORTEX COSIER COSIES COSIGN COSILY COSINE COSMIC COSMOS COSSET
COSTAR COSTED COSTLY COTTER COTTON COUGAR COUGHS COUNTS COUNTY COUPES COUPLE COUPON COURSE COURTS COUSIN
COVENS COVERS COVERT COVETS COVEYS COWARD COWBOY COWERS COWING COWPAT COWRIE COXING COYEST COYOTE
COZIER COZIES COZILY CRABBY CRACKS CRADLE CRAFTS CRAFTY CRAGGY CRAMPS CRANED CRANES CRANKS CRANKY CRANNY
CRATED CRATER CRATES CRAVAT CRAVED CRAVEN CRAVES CRAWLS CRAWLY CRAYON CRAZED CRAZES CREAKS CREAKY CREAMS
CREAMY CREASE CREATE CRECHE CREDIT CREDOS CREEDS CREEKS CREELS CREEPS CREEPY CREOLE CREPES CRESTS
CREWED CREWEL CRICKS CRIERS CRIKEY CRIMES CRIMPS CRINGE CRISES CRISIS CRISPS CRISPY CRITIC CROAKS
CROAKY CROCKS CROCUS CROFTS CRONES CROOKS CROONS CROTCH CROUCH CROWDS CROWED CROWNS CRUDDY CRUDER
CRUETS CRUISE CRUMBS CRUMBY CRUMMY CRUNCH CRUSTS CRUSTY CRUTCH CRUXES CRYING CRYPTS CUBING CUBISM
CUBIST CUBITS CUBOID CUCKOO CUDDLE CUDDLY CUDGEL CUFFED CULLED CUMINS CUPFUL CUPIDS CUPOLA CUPPED
CURACY CURARE CURATE CURBED CURDLE CURFEW CURING CURIOS CURLED CURLER CURLEW CURSED CURSES CURSOR
CURTER CURTLY CURTSY CURVED CURVES CUSPID CUSSED CUSSES CUSTOM CUTELY CUTEST CUTESY CUTIES CUTLET CUTOFF
CUTOUT CUTTER CYBORG CYCLED CYCLES CYCLIC CYGNET CYMBAL CYNICS CYPHER CYSTIC DABBED DABBLE DACTYL
DAEMON DAFTER DAGGER DAHLIA DAINTY DAMAGE DAMASK DAMMED DAMNED DAMPED DAMPEN DAMPER DAMPLY DAMSEL
DAMSON DANCED DANCER DANCES DANDER DANDLE DANGER DANGLE DANKER DAPPER DAPPLE DARING DARKEN DARKER
DARKLY DARNED DARTED DARTER DASHED DASHES DATING DATIVE DAUBED DAUBER DAUNTS DAVITS DAWDLE DAWNED
DAYBED DAZING DAZZLE DEACON DEADEN DEADER DEADLY DEAFEN DEAFER DEALER DEARER DEARIE DEARLY DEARTH
DEATHS DEBARK DEBARS DEBASE DEBATE DEBITS DEBONE DEBRIS DEBTOR DEBUGS DEBUNK DEBUTS DECADE DECALS
DECAMP DECANT DECAYS DECEIT DECENT DECIDE DECKED DECODE DECORS DECOYS DECREE DEDUCE DEDUCT DEEDED DEEJAY
DEEMED DEEPEN DEEPER DEEPLY DEFACE DEFAME DEFEAT DEFECT DEFEND DEFERS DEFIED DEFIES DEFILE DEFINE
DEFORM DEFRAY DEFTER DEFTLY DEFUSE DEGREE DEHORN DEICED DEICES DEIGNS DEISTS DEJECT DELAYS DELETE
DELTAS DELUDE DELUGE DELUXE DELVED DELVES DEMAND DEMEAN DEMISE DEMONS DEMOTE DEMURE DEMURS DENIAL
DENIED DENIER DENIES DENIMS DENNED DENOTE DENSER DENTAL DENTED DENUDE DEPART DEPEND DEPICT DEPLOY
DEPORT DEPOSE DEPOTS DEPTHS DEPUTY DERAIL DERIDE DERIVE DERMAL DERMIS DESCRY DESERT DESIGN DESIRE
DESIST DESPOT DETACH DETAIL DETAIN DETECT DETERS DETEST DETOUR DEUCES DEVICE DEVILS DEVISE DEVOID DEVOTE
DEVOUR DEVOUT DEWIER DEWLAP DHARMA DIADEM DIALED DIALOG DIAPER DIATOM DIBBLE DICERS DICING DICKER
DICTUM DIDDLE DIESEL DIETED DIETER DIFFER DIGEST DIGGER DIGITS DILATE DILUTE DIMMED DIMMER DIMPLE
DIMWIT DINARS DINERS DINGED DINGHY DINGLE DINING DINNED DINNER DIODES DIOXIN DIPOLE DIPPED DIPPER
DIRECT DIRELY DIREST DIRGES DISARM DISBAR DISCOS DISCUS DISHED DISHES DISMAL DISMAY DISOWN DISPEL DISSED DISSES
DISTAL DISTIL DISUSE DITHER DIVANS DIVERS DIVERT DIVEST DIVIDE DIVINE DIVING DIVOTS DOABLE DOCENT
DOCILE DOCKED DOCKER DOCKET DOCTOR DODDER DODDLE DODGED DODGEM DODGER DODGES DOFFED DOGGED DOGGIE DOGMAS
DOINGS DOLING DOLLAR DOLLED DOLLOP DOLMEN DOMAIN DOMING DOMINO DONATE DONGLE DONKEY DONNED DONORS
DONUTS DOODAD DOODLE DOOMED DOPIER DOPING DORIES DORMER DORSAL DOSAGE DOSING DOSSED DOSSES DOTAGE DOTARD
DOTING DOTTED DOUBLE DOUBLY DOUBTS DOUGHS DOUGHY DOURER DOURLY DOUSED DOUSES DOVISH DOWELS DOWERS
DOWNED DOWNER DOWSED DOWSER DOWSES DOYENS DOZENS DOZERS DOZIER DOZING DRAFTS DRAFTY DRAGON DRAINS
DRAKES DRAMAS DRAPED DRAPER DRAPES DRAWER DRAWLS DREADS DREAMS DREAMT DREAMY DREARY DREDGE DRENCH DRESSY
DRIERS DRIEST DRIFTS DRILLS DRINKS DRIPPY DRIVEL DRIVEN DRIVER DRIVES DROGUE DROIDS DROLLY DRONED
DRONES DRONGO DROOLS DROOPS DROOPY DROPSY DROVER DROVES DROWNS DROWSE DROWSY DRUDGE DRUIDS DRUNKS
DRUPES DRYADS DRYERS DRYING DUALLY DUBBED DUBBIN DUCKED DUELED DUENNA DUFFEL DUFFER DUFFLE DUGONG DUGOUT
DULCET DULLED DULLER DUMBER DUMBLY DUMPED DUMPER DUNCES DUNKED DUNKER DUPING DUPLEX DURESS DURING
DUSTED DUSTER DUTIES DUVETS DWARFS DWELLS DYEING DYNAMO EAGLES EARBUD EARFUL EARNED EARNER EARTHS EARTHY
EARWIG EASELS EASIER EASILY EASING EASTER EATERS EATERY EATING EBBING EBOOKS ECHOED ECHOES ECLAIR ECLATS
ECZEMA EDDIED EDDIES EDGIER EDGING EDIBLE EDICTS EDITED EDITOR EDUCED EDUCES EERIER EERILY EFFACE EFFECT
EFFETE EFFIGY EFFORT EGGCUP EGGING EGGNOG EGOISM EGOIST EGRESS EGRETS EIDERS EIGHTH EIGHTS EIGHTY
EITHER EJECTS ELAPSE ELATED ELATES ELBOWS ELDERS ELDEST ELECTS ELEVEN ELFISH ELICIT ELIDED ELIDES
ELITES ELIXIR ELOPED ELOPES ELUDED ELUDES ELVISH EMAILS EMBALM EMBANK EMBARK EMBEDS EMBERS EMBLEM
EMBODY EMBOSS EMBRYO EMCEED EMCEES EMENDS EMERGE EMETIC EMIGRE EMOJIS EMOTED EMOTES EMPIRE EMPLOY
ENABLE ENACTS ENAMEL ENAMOR ENCAGE ENCAMP ENCASE ENCODE ENCORE ENDEAR ENDING ENDIVE ENDOWS ENDURE
ENERGY ENFOLD ENGAGE ENGINE ENGULF ENIGMA ENJOIN ENJOYS ENLACE ENLIST ENMESH ENMITY ENOUGH ENRAGE
ENRICH ENROBE ENROLL ENROLS ENSIGN ENSUED ENSUES ENSURE ENTAIL ENTERS ENTICE ENTIRE ENTITY ENTOMB
ENTRAP ENTREE ENVIED ENVIES ENVOYS ENZYME EOLIAN EPOCHS EQUALS EQUATE EQUINE EQUIPS EQUITY ERASED
ERASER ERASES ERECTS ERMINE ERODED ERODES ERRAND ERRANT ERRATA ERRING ERRORS ERSATZ ERUPTS ESCAPE
ESCHEW ESCORT ESCROW ESPIED ESPIES ESPRIT ESSAYS ESTATE ESTEEM ESTERS ETCHED ETCHER ETCHES ETHANE
ETHERS ETHICS ETHNIC EULOGY EUNUCH EUREKA EVADED EVADER EVADES EVENED EVENLY EVENTS EVICTS EVILLY
EVINCE EVOKED EVOKES EVOLVE EXACTS EXALTS EXCEED EXCELS EXCEPT EXCESS EXCISE EXCITE EXCUSE EXEMPT
EXERTS EXEUNT EXHALE EXHORT EXHUME EXILED EXILES EXISTS EXITED EXODUS EXOTIC EXPAND EXPECT EXPELS
EXPEND EXPERT EXPIRE EXPIRY EXPORT EXPOSE EXTANT EXTEND EXTENT EXTOLS EXTORT EXTRAS EXUDED EXUDES
EXULTS EYEFUL EYEING EYELET EYELID EYRIES FABLED FABLES FABRIC FACADE FACETS FACIAL FACILE FACING
FACTOR FADING FAERIE FAILED FAINTS FAIRER FAIRLY FAITHS FAJITA FAKERS FAKING FAKIRS FALCON FALLEN
FALLOW FALTER FAMILY FAMINE FAMISH FAMOUS FANDOM FANGED FANNED FARCES FARINA FARING FARMED FARMER
FARROW FASTED FASTEN FASTER FATHER FATHOM FATING FATTEN FATTER FAUCET FAULTS FAULTY FAUNAS FAVORS
FAVOUR FAWNED FAXING FAZING FEALTY FEARED FEASTS FECUND FEDORA FEEBLE FEEBLY FEEDER FEELER FEIGNS
FEINTS FEISTY FELINE FELLED FELLER FELLOW FELONS FELONY FELTED FEMALE FEMURS FENCED FENCER FENCES
FENDED FENDER FENNEL FERRET FERRIC FERVID FERVOR FESCUE FESTAL FESTER FETING FETISH FETTER FEUDAL
FEUDED FEVERS FEWEST FIANCE FIASCO FIBBED FIBBER FIBERS FIBRES FIBULA FICKLE FIDDLE FIDDLY FIDGET
FIELDS FIENDS FIERCE FIESTA FIFTHS FIGHTS FIGURE FILERS FILETS FILIAL FILING FILLED FILLER FILLET
FILLIP FILMED FILTER FILTHY FINALE FINALS FINDER FINELY FINERY FINEST FINGER FINIAL FINING FINISH
FINITE FIRING FIRMED FIRMER FIRMLY FIRSTS FIRTHS FISCAL FISHED FISHER FISHES FITFUL FITTED FITTER FIVERS
FIXATE FIXERS FIXING FIXITY FIZZED FIZZES FIZZLE FJORDS FLABBY FLAGON FLAILS FLAIRS FLAKED FLAKES
FLAMBE FLAMED FLAMES FLANGE FLANKS FLAPPY FLARED FLARES FLASHY FLASKS FLATLY FLAUNT FLAVOR FLAWED FLAXEN
FLAYED FLECKS FLEDGE FLEECE FLEECY FLEETS FLESHY FLEXED FLEXES FLICKS FLIERS FLIGHT FLIMSY FLINCH
FLINGS FLINTS FLINTY FLIRTS FLIRTY FLOATS FLOATY FLOCKS FLOODS FLOORS FLOPPY FLORAL FLORAS FLORET
FLORID FLORIN FLOSSY FLOURS FLOURY FLOUTS FLOWED FLOWER FLUENT FLUFFS FLUFFY FLUIDS FLUKED FLUKES
FLUMES FLUNKS FLUNKY FLURRY FLUTED FLUTES FLYERS FLYING FLYWAY FOALED FOAMED FOBBED FODDER FOGGED
FOIBLE FOILED FOISTS FOLDED FOLDER FOLIOS FOLKSY FOLLOW FOMENT FONDER FONDLE FONDLY FONDUE FOODIE FOOLED FOOTED
FOOTER FORAGE FORAYS FORBAD FORBID FORCED FORCES FORDED FOREGO FOREST FORGED FORGER FORGES FORGET
FORGOS FORGOT FORKED FORMAL FORMAT FORMED FORMER FORTES FORUMS FOSSIL FOSTER FOUGHT FOULED FOULER
FOULLY FOUNDS FOUNTS FOURTH FOXIER FOXING FOYERS FRACAS FRAMED FRAMER FRAMES FRANCS FRAPPE FRAUDS FRAYED
FREAKS FREAKY FREELY FREEST FREEZE FRENZY FRESCO FRIARS FRIARY FRIDGE FRIEND FRIEZE FRIGHT FRIGID
FRILLS FRILLY FRINGE FRISKS FRISKY FRIZZY FROCKS FROGGY FROLIC FRONDS FRONTS FROSTS FROSTY FROTHS FROTHY
FROWNS FROZEN FRUGAL FRUITS FRUITY FRUMPS FRUMPY FRYERS FRYING FUDDLE FUDGED FUDGES FUELED FUGUES
FULFIL FULLER FUMBLE FUMING FUNDED FUNGAL FUNGUS FUNNEL FURIES FURLED FURORE FURORS FURRED FURROW
FUSING FUSION FUSSED FUSSES FUTILE FUTONS FUTURE FUZZED FUZZES GABBED GABBLE GABLES GADFLY GADGET
GAFFER GAFFES GAGGED GAGGLE GAIETY GAINED GAINER GAINLY GAITER GALAXY GALLED GALLEY GALLON GALLOP
GALOOT GALORE GALOSH GAMBIT GAMBLE GAMBOL GAMELY GAMERS GAMETE GAMIER GAMINE GAMING GAMINS GAMMAS
GAMMON GAMUTS GANDER GANGED GANGLY GANNET GANTRY GAOLER GAPING GAPPED GARAGE GARBED GARBLE GARDEN
GARGLE GARISH GARLIC GARNER GARNET GARRET GARTER GASBAG GASHED GASHES GASKET GASPED GASSED GASSES GATEAU
GATHER GATING GATORS GAUCHE GAUCHO GAUGED GAUGES GAUZES GAVELS GAWKED GAWPED GAYEST GAZEBO GAZERS
GAZING GEARED GECKOS GEEZER GEISHA GELATO GELDED GELLED GENDER GENERA GENIAL GENIES GENIUS GENOME
GENRES GENTLE GENTLY GENTRY GEODES GERBIL GERUND GETUPS GEWGAW GEYSER GHOSTS GHOULS GIANTS GIBBER GIBBET
GIBBON GIBING GIBLET GIFTED GIGGED GIGGLE GIGGLY GILDED GILDER GIMBAL GIMLET GINGER GINKGO GIRDED
GIRDER GIRDLE GIRLIE GIRTHS GIVERS GIVING GIZMOS GLACIS GLADES GLADLY GLAMOR GLANCE GLANDS GLARED
GLARES GLASSY GLAZED GLAZER GLAZES GLEAMS GLEANS GLEBES GLIBLY GLIDED GLIDER GLIDES GLINTS GLITCH
GLITZY GLOATS GLOBAL GLOBES GLOOMS GLOOMY GLOOPY GLOSSY GLOVED GLOVES GLOWED GLOWER GLUING GLUMLY GLUTEN
GLYPHS GNARLY GNAWED GNEISS GNOMES GNOMIC GNOMON GOADED GOALIE GOATEE GOBBET GOBBLE GOBLET GOBLIN
GODSON GOFERS GOGGLE GOITER GOLDEN GOLEMS GOLFED GOLFER GONERS GOOBER GOODIE GOODLY GOOFED GOOGLY GOOIER
GOPHER GORGED GORGES GORIER GORING GOSPEL GOSSIP GOTCHA GOTHIC GOTTEN GOUGED GOUGES GOURDS GOVERN GRACED
GRACES GRADED GRADER GRADES GRAFTS GRAILS GRAINS GRAINY GRAMPS GRANGE GRANNY GRANTS GRAPES GRAPHS GRASPS
GRASSY GRATED GRATER GRATES GRATIN GRATIS GRAVEL GRAVEN GRAVER GRAVES GRAYED GRAYER GRAZED GRAZER
GRAZES GREASE GREASY GREATS GREBES GREEDY GREENS GREETS GREYED GREYER GRIEFS GRIEVE GRILLE GRILLS
GRIMES GRIMLY GRINDS GRIPED GRIPES GRISLY GRITTY GROANS GROATS GROCER GROGGY GROINS GROOMS GROOVE
GROOVY GROPED GROPES GROTTO GROTTY GROUCH GROUND GROUPS GROUSE GROUTS GROVEL GROVES GROWER GROWLS
GROWTH GROYNE GRUBBY GRUDGE GRUELS GRUMPS GRUMPY GRUNGE GRUNGY GRUNTS GUARDS GUAVAS GUESTS GUFFAW
GUIDED GUIDES GUILDS GUILES GUILTS GUILTY GUINEA GUISES GUITAR GULLED GULLET GULLEY GULPED GUMBOS
GUMMED GUNMAN GUNMEN GUNNED GUNNEL GUNNER GURGLE GURNEY GUSHED GUSHER GUSHES GUSSET GUSTED GUTTED
GUTTER GUZZLE GYPING GYPSUM GYRATE HABITS HACKED HACKER HACKLE HAGGIS HAGGLE HAIKUS HAILED HAIRDO
HALEST HALITE HALLOW HALOES HALTED HALTER HALVED HALVES HAMLET HAMMED HAMMER HAMPER HANDED HANDLE
HANGAR HANGED HANGER HANGUP HANKER HANKIE HANSOM HAPPEN HARASS HARBOR HARDEN HARDER HARDLY HAREMS HARING
HARKED HARKEN HARMED HARPED HARROW HASHED HASHES HASSLE HASTEN HASTES HATBOX HATERS HATING HATPIN
HATRED HATTED HATTER HAULED HAULER HAUNCH HAUNTS HAVENS HAVING HAWING HAWKED HAWKER HAWSER HAZARD HAZELS
HAZIER HAZILY HAZING HEADED HEADER HEALED HEALER HEALTH HEAPED HEARER HEARSE HEARTH HEARTS HEARTY
HEATED HEATER HEATHS HEAVED HEAVEN HEAVES HECKLE HECTIC HECTOR HEDGED HEDGER HEDGES HEEDED HEELED
HEFTED HEIFER HEIGHT HEISTS HELIUM HELLOS HELMET HELPED HELPER HEMMED HEMPEN HENNAS HERALD HERBAL
HERDED HERDER HEREBY HEREIN HEREOF HERESY HERETO HERMIT HERNIA HEROES HEROIC HEROIN HERONS HERPES
HEWERS HEWING HEXING HIATUS HICCUP HIDDEN HIDERS HIDING HIGHER HIGHLY HIJACK HIKERS HIKING HINDER
HINGED HINGES HINTED HIPPER HIPPIE HIPPOS HIRERS HIRING HISSED HISSES HITHER HITTER HIVING HOAGIE
HOARDS HOARSE HOAXED HOAXER HOAXES HOBBIT HOBBLE HOBNOB HOCKED HOCKEY HOEING HOGGED HOISTS HOLDER
HOLDUP HOLIER HOLING HOLLER HOLLOW HOMAGE HOMBRE HOMELY HOMERS HOMILY HOMING HOMINY HONCHO HONEST
HONEYS HONING HONKED HONORS HONOUR HOODED HOODIE HOODOO HOOFED HOOKAH HOOKED HOOKUP HOOPED HOOPLA
HOOPOE HOORAY HOOTED HOOTER HOOVES HOPING HOPPED HOPPER HORDES HORNED HORNET HORRID HORROR HORSED
HORSES HORSEY HOSIER HOSING HOSTED HOSTEL HOTBED HOTDOG HOTELS HOTPOT HOTTER HOUNDS HOURLY HOUSED
HOUSES HOVELS HOVERS HOWDAH HOWLED HOWLER HUBBUB HUBCAP HUBRIS HUDDLE HUFFED HUGELY HUGEST HUGGED
HUGGER HULKED HULLED HUMANE HUMANS HUMBLE HUMBLY HUMBUG HUMMED HUMMER HUMMUS HUMORS HUMOUR HUMPED
HUNGER HUNGRY HUNKER HUNTED HUNTER HURDLE HURLED HURLER HURRAH HURRAY HURTLE HUSHED HUSHES HUSKED
HUSSAR HUSTLE HYBRID HYDRAS HYENAS HYMNAL HYPHEN HYPING HYSSOP IAMBIC IBEXES IBISES ICEBOX ICECAP ICEMAN
ICICLE ICIEST ICONIC IDEALS IDIOCY IDIOMS IDIOTS IDLERS IDLEST IDLING IDYLLS IGLOOS IGNITE IGNORE
IGUANA ILLEST IMAGES IMBIBE IMBUED IMBUES IMMUNE IMMURE IMPACT IMPAIR IMPALA IMPALE IMPART IMPEDE
IMPELS IMPEND IMPISH IMPORT IMPOSE IMPOST IMPUGN IMPURE IMPUTE INBORN INBRED INCASE INCHED INCHES
INCISE INCITE INCOME INCURS INDEED INDENT INDICT INDIGO INDOOR INDUCE INDUCT INFAMY INFANT INFECT
INFERS INFEST INFILL INFIRM INFLOW INFLUX INFORM INFUSE INGEST INGOTS INHALE INHERE INJECT INJURE
INJURY INKIER INKING INKJET INKPOT INLAID INLAND INLAYS INLETS INLINE INMATE INMOST INNATE INNING
INPUTS INROAD INRUSH INSANE INSEAM INSECT INSERT INSETS INSIDE INSIST INSOLE INSTEP INSTIL INSULT
INSURE INTACT INTAKE INTEND INTENT INTERN INTERS INTONE INTROS INTUIT INURED INURES INVADE INVENT
INVERT INVEST INVITE INVOKE INWARD IODIDE IODINE IONIZE IPECAC IREFUL IRISES IRKING IRONED IRONER
IRONIC ISLAND ISLETS ISOBAR ISOMER ISSUED ISSUER ISSUES ITALIC ITCHED ITCHES ITSELF JABBED JABBER
JABOTS JACKAL JACKED JACKET JADING JAGGED JAGUAR JAILED JAILER JALOPY JAMMED JAMMER JANGLE JARGON
JARRED JASPER JAUNTS JAUNTY JAWING JAZZED JAZZES JEERED JELLED JERKED JERKIN JERSEY JESTED JESTER
JETSAM JETTED JEWELS JIBING JIGGED JIGGER JIGGLE JIGGLY JIGSAW JILTED JINGLE JINGLY JINXED JINXES JITNEY
JITTER JIVING JOBBER JOCKEY JOCOSE JOCUND JOGGED JOGGER JOGGLE JOINED JOINER JOINTS JOISTS JOKERS
JOKING JOLTED JOSTLE JOTTED JOTTER JOULES JOUNCE JOUSTS JOVIAL JOYFUL JOYOUS JUDDER JUDGED JUDGES
JUGGLE JUICED JUICER JUICES JUJUBE JULEPS JUMBLE JUMBOS JUMPED JUMPER JUNGLE JUNIOR JUNKED JUNKER
JUNKET JUNKIE JUNTAS JURIES JURIST JURORS JUSTER JUSTLY JUTTED KABOBS KAFTAN KAOLIN KAPPAS KARATE KARATS
KARMAS KAYAKS KAZOOS KEBABS KEELED KEENED KEENER KEENLY KEEPER KELVIN KENNED KENNEL KERNEL KETTLE
KEYING KEYPAD KHAKIS KIBBLE KIBITZ KIBOSH KICKED KICKER KIDDED KIDDER KIDDIE KIDDOS KIDNAP KIDNEY KILLED
KILLER KILTED KILTER KIMCHI KIMONO KINDER KINDLE KINDLY KINGLY KINKED KIOSKS KIPPED KIPPER KISMET
KISSED KISSER KISSES KITBAG KITING KITSCH KITTED KITTEN KLUTZY KNACKS KNAVES KNEADS KNEELS KNELLS KNIFED
KNIFES KNIGHT KNIVES KNOBBY KNOCKS KNOLLS KNOTTY KOALAS KOSHER KOWTOW KRAKEN KRILLS KRONOR LAAGER
LABELS LABIAL LABILE LABORS LABOUR LACIER LACILY LACING LACKED LACKEY LACTIC LACUNA LADDER LADDIE
LADIES LADING LADLED LADLES LAGERS LAGGED LAGOON LAIRDS LAMBDA LAMBED LAMELY LAMENT LAMEST LAMINA
LAMMED LANCED LANCER LANCES LANCET LANDAU LANDED LANDER LANKER LAPDOG LAPELS LAPPED LAPPET LAPSED
LAPSES LAPTOP LARDED LARDER LARGER LARIAT LARKED LARVAE LARVAL LARYNX LASERS LASHED LASHES LASING
LASSES LASSIE LASSOS LASTED LASTLY LATEEN LATELY LATENT LATEST LATHER LATHES LATTER LATTES LAUDED
LAUGHS LAUNCH LAUREL LAVISH LAWFUL LAWMAN LAWMEN LAWYER LAXEST LAXITY LAYERS LAYING LAYMAN LAYMEN
LAYOFF LAYOUT LAZIER LAZILY LAZING LEADEN LEADER LEAFED LEAGUE LEAKED LEANED LEANER LEAPED LEARNS
LEARNT LEASED LEASES LEAVED LEAVEN LEAVER LEAVES LECHER LECTOR LEDGER LEDGES LEERED LEEWAY LEGACY
LEGATE LEGATO LEGEND LEGGED LEGION LEGUME LEMONS LEMONY LEMURS LENDER LENGTH LENITY LENSES LENTIL
LEPERS LESION LESSEE LESSEN LESSER LESSON LESSOR LETHAL LETTER LEVEES LEVELS LEVERS LEVIED LEVIES
LEVITY LEWDER LEWDLY LIABLE LIAISE LIBELS LIBIDO LICHEN LICKED LIDDED LIEGES LIFERS LIFTED LIFTER LIGAND
LIGHTS LIKELY LIKENS LIKING LILACS LILIES LILTED LIMBER LIMBOS LIMITS LIMPED LIMPER LIMPET LIMPID
LIMPLY LINAGE LINDEN LINEAL LINEAR LINENS LINERS LINEUP LINGER LINGOS LINGUA LINING LINKED LINKER
LINKUP LINNET LINTEL LIPIDS LIPPED LIQUID LIQUOR LISPED LISSOM LISTED LISTEN LITANY LITCHI LITERS
LITHER LITMUS LITRES LITTER LITTLE LIVELY LIVENS LIVERS LIVERY LIVING LIZARD LLAMAS LOADED LOADER LOAFED
LOAFER LOANED LOANER LOATHE LOAVES LOBBED LOCALE LOCALS LOCATE LOCKED LOCKER LOCKET LOCKUP LOCUST
LODGED LODGER LODGES LOFTED LOGGED LOGGER LOGGIA LOGINS LOGJAM LOGOFF LOGOUT LOITER LOLLED LOLLOP
LONELY LONERS LONGED LONGER LOOFAH LOOKED LOOKER LOOKUP LOOMED LOONIE LOOPED LOOSED LOOSEN LOOSER
LOOSES LOOTED LOOTER LOPERS LOPING LOPPED LORDED LORDLY LOSERS LOSING LOSSES LOTION LOUCHE LOUDER
LOUDLY LOUNGE LOUVER LOUVRE LOVELY LOVERS LOVING LOWBOY LOWERS LOWEST LOWING LUBBER LUBING LUCENT
LUCKED LUFFED LUGGED LUGGER LULLED LUMBAR LUMBER LUMENS LUMMOX LUMPED LUNACY LUNGED LUNGES LUPINE
LUPINS LURING LURKED LURKER LUSHER LUSHLY LUSTED LUSTER LUSTRE LUXURY LYCEUM LYCHEE LYNXES LYRICS
MACAWS MACRON MACROS MADAME MADAMS MADCAP MADDEN MADDER MADMAN MADMEN MADRAS MAFIAS MAGGOT MAGMAS
MAGNET MAGNUM MAGPIE MAHOUT MAIDEN MAILED MAILER MAIMED MAINLY MAIZES MAJORS MAKERS MAKEUP MAKING
MALADY MALICE MALIGN MALLET MALLOW MALTED MAMBAS MAMBOS MAMMAL MAMMAS MAMMON MANAGE MANFUL MANGER
MANGLE MANGOS MANIAC MANIAS MANILA MANIOC MANNED MANNER MANORS MANQUE MANTEL MANTIS MANTLE MANTRA
MANUAL MANURE MAPLES MAPPED MAPPER MARACA MARAUD MARBLE MARGES MARGIN MARINA MARINE MARKED MARKER
MARKET MARKUP MARLIN MARMOT MAROON MARQUE MARRED MARROW MARSHY MARTEN MARTIN MARTYR MARVEL MASCOT
MASERS MASHED MASHER MASHES MASKED MASKER MASONS MASQUE MASSED MASSES MASSIF MASTER MASTIC MATING
MATINS MATRIX MATRON MATTED MATTER MATTES MATURE MAULED MAUVES MAVENS MAXIMA MAXIMS MAXING MAYDAY
MAYFLY MAYHEM MAYORS MEADOW MEAGER MEAGRE MEANER MEANIE MEANLY MEASLY MEDALS MEDDLE MEDIAL MEDIAN
MEDICO MEDICS MEDIUM MEDLAR MEDLEY MEDUSA MEEKER MEEKLY MEETUP MELDED MELEES MELLOW MELODY MELONS MELTED
MEMBER MEMOIR MEMORY MENACE MENAGE MENDED MENDER MENIAL MENTAL MENTOR MEOWED MERCER MERELY MEREST
MERGED MERGER MERGES MERINO MERITS MERLIN MERLOT MERMAN MERMEN MESCAL MESHED MESHES MESSED MESSES
METALS METEOR METERS METHOD METHYL METIER METING METRES METRIC METROS METTLE MEWING MEWLED MIAOWS MIASMA
MICKEY MICRON MIDAIR MIDDAY MIDDEN MIDDLE MIDGES MIDRIB MIDWAY MIFFED MIGHTY MIKADO MILDER MILDEW MILDLY
MILERS MILIEU MILKED MILKER MILLED MILLER MILLET MIMICS MIMING MIMOSA MINCED MINCER MINCES MINDED
MINDER MINERS MINGLE MINIMA MINING MINION MINNOW MINORS MINTED MINUET MINUTE MINXES MIRAGE MIRING
MIRROR MISCUE MISERS MISERY MISFIT MISHAP MISHIT MISLAY MISLED MISSAL MISSED MISSES MISSUS MISTED
MISTER MISUSE MITERS MITRES MITTEN MIXERS MIXING MIXUPS MIZZEN MOANED MOANER MOBBED MOBILE MOCHAS MOCKED
MOCKER MODELS MODEMS MODERN MODEST MODIFY MODISH MODULE MOGULS MOHAIR MOIETY MOLARS MOLDED MOLDER
MOLEST MOLTED MOLTEN MOMENT MOMMAS MONEYS MONGER MONIES MONKEY MONODY MONTHS MOOING MOONED MOORED
MOOTED MOPEDS MOPING MOPPED MOPPET MORALE MORALS MORASS MORAYS MORBID MORELS MORGUE MOROSE MORPHS
MORROW MORSEL MORTAL MORTAR MOSAIC MOSQUE MOSSES MOSTLY MOTELS MOTETS MOTHER MOTIFS MOTILE MOTION
MOTIVE MOTLEY MOTORS MOTTLE MOTTOS MOULDS MOULDY MOULTS MOUNDS MOUNTS MOURNS MOUSER MOUSEY MOUSSE
MOUTHS MOUTHY MOVERS MOVIES MOVING MOWERS MOWING MUCKED MUCOUS MUDDLE MUESLI MUFFED MUFFIN MUFFLE
MUGGED MUGGER MUKLUK MULISH MULLAH MULLED MULLET MUMBLE MUMMER MURALS MURDER MURMUR MUSCAT MUSCLE
MUSERS MUSEUM MUSHED MUSHER MUSHES MUSICS MUSING MUSKET MUSLIN MUSSED MUSSEL MUSSES MUSTER MUTANT
MUTATE MUTELY MUTEST MUTING MUTINY MUTTER MUTTON MUTUAL MUUMUU MUZZLE MYOPIA MYOPIC MYRIAD MYRTLE
MYSELF MYSTIC MYTHIC NABBED NABOBS NACHOS NADIRS NAGGED NAGGER NAIADS NAILED NAMELY NAMERS NAMING
NAPALM NAPKIN NAPPED NAPPER NARROW NATION NATIVE NATTER NATURE NAUGHT NAUSEA NAVELS NAVIES NEARBY NEARED
NEARER NEARLY NEATEN NEATER NEATLY NEBULA NECKED NECTAR NEEDED NEEDLE NEGATE NEIGHS NEPHEW NERVED NERVES
NESTED NESTLE NETHER NETTED NETTLE NEURAL NEURON NEUTER NEWBIE NEWEST NEWISH NEWTON NIACIN NIBBLE
NICELY NICEST NICETY NICHES NICKED NICKEL NICKER NIECES NIGGLE NIGHTS NIGHTY NIMBLE NIMBLY NIMBUS
NINETY NINJAS NINTHS NIPPED NIPPER NIPPLE NITRIC NITWIT NIXING NOBBLE NOBLER NOBLES NOBODY NODDED
NODULE NOGGIN NOISES NOMADS NOODLE NOOSES NORMAL NOSHED NOSHES NOSIER NOSILY NOSING NOTARY NOTATE
NOTICE NOTIFY NOTING NOTION NOUGAT NOUGHT NOVELS NOVENA NOVICE NOWISE NOZZLE NUANCE NUBBIN NUBILE
NUCLEI NUDGED NUDGES NUDISM NUDIST NUDITY NUGGET NUKING NUMBED NUMBER NUMBLY NUNCIO NURSED NURSES
NUTMEG NUZZLE NYLONS NYMPHS OAFISH OBEYED OBJECT OBLATE OBLIGE OBLONG OBOIST OBSESS OBTAIN OBTUSE
OCCULT OCCUPY OCCURS OCEANS OCELOT OCHERS OCHRES OCTANE OCTAVE OCTAVO OCTETS OCTOPI OCULAR ODDEST
ODDITY ODIOUS ODOURS OFFEND OFFERS OFFICE OFFING OFFSET OGLERS OGLING OGRESS OILCAN OILERS OILIER
OILING OILMAN OINKED OKAYED OLDEST OLDIES OLDISH OLIVES OMEGAS OMELET ONAGER ONIONS ONLINE ONRUSH
ONSETS ONSIDE ONUSES ONWARD OODLES OOHING OOZING OPAQUE OPENED OPENER OPENLY OPERAS OPIATE OPINED
OPINES OPPOSE OPTICS OPTIMA OPTING OPTION OPUSES ORACLE ORALLY ORANGE ORATED ORATES ORATOR ORBITS
ORCHID ORDAIN ORDEAL ORDERS ORDURE ORGANS ORIELS ORIENT ORIGIN ORIOLE ORISON ORNATE ORNERY ORPHAN
ORRERY ORYXES OSIERS OSMIUM OSPREY OSSIFY OSTLER OTHERS OTTERS OUNCES OUSTED OUSTER OUTAGE OUTBID OUTBOX
OUTCRY OUTDID OUTFIT OUTFOX OUTGUN OUTING OUTLAW OUTLAY OUTLET OUTPUT OUTRAN OUTRUN OUTSET OUTWIT
OVERDO OVERLY OVULES OWLETS OWLISH OWNERS OWNING OXBOWS OXCART OXFORD OXIDES OXTAIL OXYGEN OYSTER OZONES
PACERS PACIFY PACING PACKED PACKER PACKET PADDED PADDLE PADRES PAEANS PAELLA PAGANS PAGERS PAGING
PAGODA PAINED PAINTS PAIRED PAJAMA PALACE PALATE PALELY PALEST PALING PALLED PALLET PALLID PALLOR PALMED
PALTRY PAMPAS PAMPER PANAMA PANDAS PANDER PANELS PANICS PANNED PANTED PANTRY PAPACY PAPAYA PAPERS
PAPERY PAPYRI PARADE PARCEL PARDON PARENT PARERS PARIAH PARING PARISH PARITY PARKAS PARKED PARLAY
PARLEY PARLOR PARODY PAROLE PARRED PARROT PARSEC PARSED PARSER PARSES PARSON PARTED PARTLY PASHAS
PASSED PASSER PASSES PASTAS PASTED PASTEL PASTES PASTOR PASTRY PATCHY PATENT PATHOS PATINA PATIOS
PATOIS PATROL PATRON PATTED PATTEN PATTER PAUNCH PAUPER PAUSED PAUSES PAVING PAWING PAWNED PAWPAW
PAYDAY PAYEES PAYERS PAYING PAYOFF PAYOLA PAYOUT PEACES PEACHY PEAHEN PEAKED PEALED PEANUT PEARLS
PEARLY PEBBLE PEBBLY PECANS PECKED PECTIN PEDALO PEDALS PEDANT PEDDLE PEDLAR PEEING PEEKED PEELED
PEELER PEEPED PEEPER PEERED PEEVED PEEVES PEEWEE PEGGED PELLET PELMET PELTED PELVIC PELVIS PENCIL
PENMAN PENNED PENNON PENURY PEOPLE PEPPED PEPPER PEPSIN PEPTIC PERILS PERIOD PERISH PERKED PERMED
PERMIT PERSON PERTER PERTLY PERUSE PESTER PESTLE PESTOS PETALS PETARD PETITE PETREL PETROL PETTED
PEWTER PHASED PHASES PHENOL PHIALS PHLEGM PHOBIA PHOBIC PHONED PHONES PHONEY PHONIC PHOOEY PHOTON
PHOTOS PHRASE PHYLUM PHYSIC PHYSIO PIANOS PIAZZA PICKAX PICKED PICKER PICKET PICKLE PICKUP PICNIC
PICOTS PIDDLE PIDGIN PIECED PIECES PIERCE PIFFLE PIGEON PIGGED PIGLET PIGNUT PIGPEN PIGSTY PILAFS
PILFER PILING PILLAR PILLOW PILOTS PIMPLE PIMPLY PINCER PINEAL PINGED PINING PINION PINKER PINKIE
PINNED PINTOS PIPERS PIPING PIPPED PIPPIN PIQUED PIQUES PIRACY PIRATE PISTES PISTIL PISTOL PISTON
PITHED PITIED PITIES PITMAN PITONS PITTED PIVOTS PIXELS PIXIES PIZAZZ PIZZAS PLACED PLACER PLACES
PLACID PLAGUE PLAICE PLAIDS PLAINS PLAINT PLAITS PLANAR PLANED PLANER PLANES PLANET PLANKS PLANTS
PLAQUE PLASMA PLATED PLATEN PLATES PLAYED PLAYER PLAZAS PLEADS PLEASE PLEATS PLEDGE PLENTY PLENUM
PLEURA PLEXUS PLIANT PLIERS PLIGHT PLINTH PLONKS PLOUGH PLOVER PLOWED PLUCKS PLUCKY PLUMBS PLUMED
PLUMES PLUMMY PLUMPS PLUNGE PLUNKS PLURAL PLUSES PLUSHY PLYING POCKET PODDED PODIUM POETIC POETRY
POGROM POINTS POINTY POISED POISES POISON POKERS POKIER POKING POLICE POLICY POLIES POLING POLISH
POLITE POLITY POLKAS POLLED POLLEN POLYPS POMADE POMELO POMMEL POMPOM PONCHO PONDER PONIES POODLE
POOLED POORER POORLY POPGUN POPLAR POPLIN POPPED POPPER POPPET POPUPS PORING PORKER POROUS PORTAL PORTED
PORTER PORTLY POSERS POSEUR POSHER POSIES POSING POSITS POSSES POSSUM POSTAL POSTED POSTER POTASH POTATO
POTENT POTION POTPIE POTTED POTTER POUNCE POUNDS POURED POURER POUTED POWDER POWERS POWWOW PRAISE
PRANCE PRANKS PRATED PRATER PRATES PRAWNS PRAYED PRAYER PREACH PRECIS PREENS PREFAB PREFER PREFIX
PRELIM PREMED PREPAY PREPPY PRESET PRESTO PRETTY PREYED PRICED PRICES PRICEY PRICKS PRIDED PRIDES
PRIEST PRIMAL PRIMED PRIMER PRIMES PRIMLY PRIMPS PRINCE PRINTS PRIORS PRIORY PRISED PRISES PRISMS
PRISON PRISSY PRIVET PRIZED PRIZES PROBED PROBES PROFIT PROLIX PROMOS PROMPT PRONGS PRONTO PROOFS
PROPEL PROPER PROTON PROVED PROVEN PROVES PROWLS PRUDES PRUNED PRUNES PRYING PSALMS PSEUDO PSYCHE
PUBLIC PUCKER PUDDLE PUEBLO PUFFED PUFFER PUFFIN PUKING PULLED PULLET PULLEY PULPED PULPIT PULSAR
PULSED PULSES PUMICE PUMMEL PUMPED PUNCHY PUNDIT PUNIER PUNISH PUNNED PUNNET PUNTED PUNTER PUPILS
PUPPET PUREED PUREES PURELY PUREST PURGED PURGES PURIFY PURISM PURIST PURITY PURLED PURPLE PURRED
PURSED PURSER PURSES PURSUE PURVEY PUSHED PUSHER PUSHES PUSHUP PUTRID PUTSCH PUTTED PUTTER PUZZLE PYJAMA
PYLONS PYRITE PYTHON QUACKS QUAFFS QUAHOG QUAILS QUAINT QUAKED QUAKER QUAKES QUALMS QUANTA QUARKS
QUARRY QUARTO QUARTS QUARTZ QUASAR QUAVER QUEASY QUEENS QUELLS QUENCH QUESTS QUEUED QUEUES QUICHE QUIETS
QUILLS QUILTS QUINCE QUINOA QUINTS QUIRKS QUIRKY QUIVER QUOITS QUORUM QUOTAS QUOTED QUOTES RABBIS
RABBIT RABBLE RABIES RACEME RACERS RACIAL RACIER RACILY RACING RACISM RACIST RACKED RACKET RACOON
RADARS RADIAL RADIAN RADIOS RADISH RADIUM RADIUS RADONS RAFFIA RAFFLE RAFTED RAFTER RAGBAG RAGGED
RAGING RAGLAN RAGOUT RAGTAG RAIDED RAIDER RAILED RAINED RAISED RAISES RAISIN RAJAHS RAKERS RAKING
RAKISH RAMBLE RAMIFY RAMJET RAMMED RAMPED RAMROD RANCID RANCOR RANDOM RANGED RANGER RANGES RANKED
RANKER RANKLE RANSOM RANTED RANTER RAPIDS RAPIER RAPINE RAPPED RAPPER RAPTOR RAREFY RARELY RAREST RARING
RARITY RASCAL RASHER RASHES RASHLY RASPED RASTER RATERS RATHER RATIFY RATING RATION RATIOS RATTAN
RATTED RATTER RATTLE RAVAGE RAVELS RAVENS RAVERS RAVINE RAVING RAVISH RAWEST RAYONS RAZING RAZORS
RAZZED RAZZES REACTS READER REALLY REALMS REALTY REAMED REAMER REAPED REAPER REARED REARMS REASON
REBARS REBATE REBELS REBIND REBOOT REBORN REBUFF REBUKE REBUTS RECALL RECANT RECAPS RECAST RECEDE
RECENT RECESS RECIPE RECITE RECKON RECODE RECOIL RECOPY RECORD RECOUP RECTOR RECTUM RECURS RECUSE
REDACT REDDEN REDDER REDEEM REDIAL REDOES REDONE REDRAW REDREW REDUCE REECHO REEDIT REEFER REEKED
REELED REEVES REFERS REFFED REFILL REFINE REFITS REFLEX REFLUX REFOLD REFORM REFUEL REFUGE REFUND
REFUSE REFUTE REGAIN REGALE REGARD REGENT REGGAE REGIME REGION REGRET REGREW REGROW REHASH REHEAT
REHIRE REIGNS REINED REJECT REJOIN RELATE RELAYS RELENT RELICS RELIED RELIEF RELIES RELINE RELISH
RELIVE RELOAD REMADE REMAIN REMAKE REMAND REMARK REMEDY REMIND REMISS REMITS REMORA REMOTE REMOVE
RENAME RENDER RENEGE RENEWS RENNET RENOWN RENTAL RENTED RENTER REOPEN REPACK REPAID REPAIR REPAST
REPAYS REPEAL REPEAT REPELS REPENT REPINE REPLAY REPORT REPOSE REPOTS REPUTE REREAD RERUNS RESALE RESCUE
RESEAL RESEAT RESEED RESELL RESEND RESENT RESETS RESIDE RESIGN RESINS RESIST RESITS RESIZE RESOLD RESOLE
RESORT RESTED RESULT RESUME RETAIL RETAIN RETAKE RETELL RETEST RETIED RETIES RETINA RETIRE RETOLD
RETOOK RETOOL RETORT RETROD RETUNE RETURN RETYPE REUSED REUSES REVAMP REVEAL REVELS REVERB REVERE
REVERT REVIEW REVILE REVISE REVIVE REVOKE REVOLT REVUES REVVED REWARD REWASH REWIND REWIRE REWORD
REWORK RHESUS RHEUMS RHINOS RHYMED RHYMES RHYTHM RIBALD RIBAND RIBBED RIBBON RICHER RICHES RICHLY
RICRAC RIDDEN RIDDLE RIDERS RIDGED RIDGES RIDING RIFFLE RIFLED RIFLES RIGGED RIGGER RIGHTS RIGORS
RIGOUR RILING RIMMED RINGED RINGER RINSED RINSES RIOTED RIOTER RIPELY RIPENS RIPEST RIPOFF RIPPED
RIPPER RIPPLE RIPSAW RISERS RISING RISKED RISQUE RITUAL RIVALS RIVERS RIVETS ROADIE ROAMED ROAMER
ROARED ROASTS ROBBED ROBBER ROBING ROBINS ROBOTS ROBUST ROCKED ROCKER ROCKET ROCOCO RODENT RODEOS
ROGUES ROILED ROLLED ROLLER ROMPED ROMPER RONDOS ROOFED ROOFER ROOKIE ROOMED ROOSTS ROOTED ROPING
ROSARY ROSIER ROSILY ROSTER ROTARY ROTATE ROTORS ROTTED ROTTEN ROTTER ROTUND ROUBLE ROUGED ROUGES
ROUGHS ROUNDS ROUSED ROUSES ROUSTS ROUTED ROUTER ROUTES ROUXES ROVERS ROVING ROWANS ROWELS ROWERS
ROWING ROYALS RUBBED RUBBER RUBBLE RUBIES RUBLES RUBRIC RUCKUS RUDDER RUDELY RUDEST RUEFUL RUFFLE
RUGGED RUINED RULERS RULING RUMBAS RUMBLE RUMORS RUMOUR RUMPLE RUMPUS RUNNEL RUNNER RUNOFF RUNWAY
RUPEES RUSHED RUSHES RUSSET RUSTED RUSTIC RUSTLE RUTTED SABERS SABLES SABOTS SABRES SACHET SACKED
SACRAL SACRED SACRUM SADDEN SADDER SADDLE SADISM SADIST SAFARI SAFELY SAFEST SAFETY SAGELY SAGEST
SAGGED SAHIBS SAILED SAILOR SAINTS SALAAM SALADS SALAMI SALARY SALINE SALIVA SALLOW SALMON SALONS
SALOON SALSAS SALTED SALTER SALUTE SALVED SALVER SALVES SALVOS SAMBAS SAMOSA SAMPAN SAMPLE SANDAL
SANDED SANDER SANELY SANEST SANITY SAPPED SAPPER SARONG SASHAY SASHES SASSED SASSES SATEEN SATING
SATINS SATINY SATIRE SATRAP SATYRS SAUCED SAUCER SAUCES SAUNAS SAUTES SAVAGE SAVANT SAVERS SAVING
SAVIOR SAVORS SAVORY SAVOUR SAWFLY SAWING SAWYER SAYERS SAYING SCABBY SCALAR SCALDS SCALED SCALES
SCALPS SCAMPI SCAMPS SCANTY SCARAB SCARCE SCARED SCARES SCARFS SCARPS SCATHE SCENES SCENIC SCENTS
SCHEMA SCHEME SCHISM SCHIST SCHLEP SCHOOL SCHUSS SCIONS SCOFFS SCOLDS SCONCE SCONES SCOOPS SCOOTS
SCOPED SCOPES SCORCH SCORED SCORER SCORES SCORNS SCOTCH SCOURS SCOUTS SCOWLS SCRAMS SCRAPE SCRAPS
SCRAWL SCREAM SCREED SCREEN SCREES SCREWS SCREWY SCRIBE SCRIMP SCRIMS SCRIPS SCRIPT SCROLL SCRUBS
SCRUFF SCRUMS SCUBAS SCUFFS SCULLS SCULPT SCUMMY SCURRY SCURVY SCYTHE SEABED SEALED SEALER SEAMAN
SEAMED SEAMEN SEANCE SEARCH SEARED SEASON SEATED SEAWAY SECANT SECEDE SECOND SECRET SECTOR SECURE
SEDANS SEDATE SEDGES SEDUCE SEEDED SEEDER SEEING SEEKER SEEMED SEEMLY SEEPED SEESAW SEETHE SEGUED
SEGUES SEIZED SEIZES SELDOM SELECT SELFIE SELLER SELVES SENATE SENDER SENILE SENIOR SENORA SENSED
SENSES SENSOR SENTRY SEPALS SEPIAS SEPSIS SEPTET SEPTIC SEQUEL SEQUIN SERAPE SERAPH SERENE SERGES
SERIAL SERIES SERIFS SERMON SEROUS SERUMS SERVAL SERVED SERVER SERVES SERVOS SESAME SETTEE SETTER
SETTLE SETUPS SEVENS SEVERE SEVERS SEWAGE SEWERS SEWING SEXIER SEXISM SEXIST SEXTET SEXTON SEXUAL
SHABBY SHACKS SHADED SHADES SHADOW SHAFTS SHAGGY SHAKEN SHAKER SHAKES SHALES SHALOM SHAMAN SHAMED
SHAMES SHAMUS SHANDY SHANKS SHANTY SHAPED SHAPER SHAPES SHARDS SHARED SHARER SHARES SHARKS SHARPS SHAVED
SHAVEN SHAVER SHAVES SHAWLS SHEARS SHEATH SHEAVE SHEENS SHEETS SHEIKH SHEIKS SHEKEL SHELLS SHELVE
SHERPA SHERRY SHIELD SHIEST SHIFTS SHIFTY SHILLS SHIMMY SHINED SHINER SHINES SHINNY SHIRES SHIRKS
SHIRTS SHIVER SHOALS SHOCKS SHODDY SHOGUN SHOOED SHOOTS SHORED SHORES SHORTS SHORTY SHOULD SHOUTS
SHOVED SHOVEL SHOVES SHOWED SHOWER SHRANK SHREDS SHREWD SHREWS SHRIEK SHRIFT SHRIKE SHRILL SHRIMP
SHRINE SHRINK SHRIVE SHROUD SHRUBS SHRUGS SHRUNK SHTICK SHUCKS SHUNTS SHYEST SHYING SIBYLS SICKEN SICKER
SICKLE SICKLY SIDING SIDLED SIDLES SIEGES SIENNA SIERRA SIESTA SIEVED SIEVES SIFTED SIFTER SIGHED
SIGHTS SIGILS SIGMAS SIGNAL SIGNED SIGNER SIGNET SILAGE SILENT SILICA SILKEN SILTED SILVER SIMIAN
SIMILE SIMMER SIMPER SIMPLE SIMPLY SINEWS SINEWY SINFUL SINGED SINGER SINGES SINGLE SINGLY SINKER SINNED
SINNER SIPHON SIPPED SIPPER SIRENS SIRING SIRRAH SISALS SISKIN SISTER SITARS SITCOM SITING SITTER SITUPS
SIXTHS SIZING SIZZLE SKATED SKATER SKATES SKEINS SKETCH SKEWED SKEWER SKIBOB SKIERS SKIFFS SKIING
SKILLS SKIMPS SKIMPY SKINKS SKINNY SKIRTS SKIVED SKIVES SKULKS SKULLS SKUNKS SKYCAP SKYWAY SLACKS
SLAKED SLAKES SLALOM SLANGY SLANTS SLATED SLATES SLAVED SLAVER SLAVES SLAYED SLAYER SLEAZE SLEAZY
SLEDGE SLEEKS SLEEPS SLEEPY SLEETS SLEETY SLEEVE SLEIGH SLEUTH SLEWED SLICED SLICER SLICES SLICKS
SLIDER SLIDES SLIEST SLIGHT SLIMED SLIMES SLINGS SLINKS SLINKY SLIPPY SLIVER SLOGAN SLOOPS SLOPED
SLOPES SLOPPY SLOTHS SLOUCH SLOUGH SLOVEN SLOWED SLOWER SLOWLY SLUDGE SLUDGY SLUICE SLUMPS SLURPS
SLURRY SLUSHY SLYEST SMACKS SMARMY SMARTS SMARTY SMEARS SMEARY SMELLS SMELLY SMELTS SMIDGE SMILED SMILES
SMILEY SMIRCH SMIRKS SMITES SMITHS SMITHY SMOCKS SMOGGY SMOKED SMOKER SMOKES SMOOCH SMOOTH SMUDGE
SMUDGY SMUGLY SMUTTY SNACKS SNAILS SNAKED SNAKES SNAPPY SNARED SNARES SNARKY SNARLS SNATCH SNAZZY
SNEAKS SNEAKY SNEERS SNEEZE SNEEZY SNIFFS SNIFFY SNIPED SNIPER SNIPES SNIPPY SNITCH SNIVEL SNOBBY
SNOODS SNOOPS SNOOPY SNOOTS SNOOTY SNOOZE SNORED SNORER SNORES SNORTS SNOTTY SNOUTS SNOWED SNUFFS
SNUGLY SOAKED SOAPED SOARED SOBBED SOBERS SOCCER SOCIAL SOCKED SOCKET SODDEN SODIUM SOFTEN SOFTER
SOFTIE SOFTLY SOIGNE SOILED SOIREE SOLACE SOLDER SOLELY SOLEMN SOLIDS SOLING SOLOED SOLUTE SOLVED SOLVER
SOLVES SOMBER SOMBRE SONARS SONATA SONNET SOONER SOOTHE SOPPED SORBET SORDID SORELY SOREST SORREL
SORROW SORTED SORTER SORTIE SOUGHS SOUGHT SOUNDS SOURCE SOURED SOURER SOURLY SOUSED SOUSES SOVIET
SOWERS SOWING SPACED SPACER SPACES SPACEY SPADED SPADES SPANKS SPARED SPARER SPARES SPARKS SPARKY
SPARSE SPASMS SPATES SPATHE SPAVIN SPAWNS SPAYED SPEAKS SPEARS SPECIE SPECKS SPEECH SPEEDS SPEEDY
SPELLS SPENDS SPEWED SPHERE SPHINX SPICED SPICES SPIDER SPIELS SPIFFY SPIGOT SPIKED SPIKES SPILLS
SPINAL SPINES SPINET SPIRAL SPIRED SPIRES SPIRIT SPITED SPITES SPLASH SPLATS SPLAYS SPLEEN SPLICE
SPLINE SPLINT SPLITS SPLOSH SPOILS SPOILT SPOKEN SPOKES SPONGE SPONGY SPOOFS SPOOKS SPOOKY SPOOLS
SPOONS SPOORS SPORES SPORTS SPORTY SPOTTY SPOUSE SPOUTS SPRAIN SPRANG SPRATS SPRAWL SPRAYS SPREAD
SPREES SPRIER SPRIGS SPRING SPRINT SPRITE SPRITZ SPROUT SPRUCE SPRUNG SPRYLY SPUNKY SPURNS SPURTS
SPUTUM SPYING SQUABS SQUADS SQUALL SQUARE SQUASH SQUATS SQUAWK SQUEAK SQUEAL SQUIBS SQUIDS SQUINT
SQUIRE SQUIRM SQUIRT SQUISH STABLE STABLY STACKS STADIA STAFFS STAGED STAGER STAGES STAINS STAIRS
STAKED STAKES STALER STALKS STALLS STAMEN STAMPS STANCE STANCH STANDS STANZA STAPLE STARCH STARED
STARER STARES STARRY STARTS STARVE STASIS STATED STATES STATIC STATOR STATUE STATUS STAVED STAVES
STAYED STAYER STEADS STEADY STEAKS STEALS STEAMS STEAMY STEEDS STEELS STEELY STEEPS STEERS STEINS
STENCH STENTS STEPPE STEREO STERNS STEWED STICKS STICKY STIFFS STIFLE STIGMA STILES STILLS STILTS STINGS
STINGY STINKS STINKY STINTS STITCH STOATS STOCKS STOCKY STODGE STODGY STOICS STOKED STOKER STOKES
STOLEN STOLES STOLID STOMPS STONED STONER STONES STOOGE STOOLS STOOPS STORED STORES STOREY STORKS
STORMS STORMY STOUTS STOVES STOWED STRAFE STRAIN STRAIT STRAND STRAPS STRATA STRAWS STRAYS STREAK
STREAM STREET STRESS STREWN STREWS STRICT STRIDE STRIFE STRIKE STRING STRIPE STRIPS STRIPY STRIVE
STROBE STRODE STROKE STROLL STRONG STROPS STROVE STRUCK STRUMS STRUNG STRUTS STUBBY STUCCO STUDIO
STUFFS STUFFY STUMPS STUMPY STUNTS STUPID STUPOR STURDY STYLED STYLES STYLUS STYMIE SUAVER SUBBED
SUBDUE SUBLET SUBMIT SUBORN SUBSET SUBTLE SUBTLY SUBURB SUBWAY SUCCOR SUCKED SUCKER SUCKLE SUDDEN
SUDOKU SUFFER SUFFIX SUGARS SUGARY SUITED SUITES SUITOR SULFUR SULKED SULLEN SULTAN SULTRY SUMMED
SUMMER SUMMIT SUMMON SUNBED SUNDAE SUNDER SUNDEW SUNDRY SUNHAT SUNKEN SUNLIT SUNNED SUNSET SUNTAN
SUPERB SUPINE SUPPED SUPPER SUPPLE SUPPLY SURELY SUREST SURETY SURFED SURFER SURGED SURGES SURREY
SURTAX SURVEY SUSSED SUSSES SUTLER SUTURE SVELTE SWAINS SWAMIS SWAMPS SWAMPY SWANKY SWARDS SWARMS
SWATCH SWATHE SWATHS SWAYED SWEARS SWEATS SWEATY SWEDES SWEEPS SWEETS SWELLS SWERVE SWIFTS SWILLS
SWINGS SWIPED SWIPES SWIRLS SWIRLY SWISHY SWITCH SWIVEL SWOONS SWOOPS SWOOSH SWORDS SYLPHS SYLVAN
SYMBOL SYNCED SYNODS SYNTAX SYNTHS SYPHON SYRUPS SYRUPY SYSTEM TABARD TABBED TABLED TABLES TABLET
TABOOS TABORS TACKED TACKLE TACTIC TAGGED TAGGER TAHINI TAILED TAILOR TAINTS TAKERS TAKING TALCUM
TALENT TALKED TALKER TALLER TALLOW TALONS TAMALE TAMELY TAMERS TAMEST TAMING TAMPED TAMPER TAMPON
TANDEM TANGED TANGLE TANGOS TANKED TANKER TANNED TANNER TANNIC TANNIN TAPERS TAPING TAPIRS TAPPED
TAPPER TAPPET TAPSES TARGET TARIFF TARMAC TAROTS TARPON TARRED TARSAL TARSUS TARTAN TARTAR TARTER
TARTLY TASERS TASKED TASSEL TASTED TASTER TASTES TATAMI TATERS TATTER TATTLE TATTOO TAUGHT TAUNTS
TAUPES TAUTEN TAUTER TAUTLY TAVERN TAWDRY TAXIED TAXING TEABAG TEACUP TEAMED TEAPOT TEASED TEASEL
TEASER TEASES TECHIE TECHNO TEDIUM TEEING TEEMED TEENSY TEEPEE TEETER TEETHE TELLER TEMPER TEMPLE
TEMPOS TEMPTS TENANT TENDED TENDER TENDON TENETS TENNER TENNIS TENONS TENORS TENPIN TENSED TENSER
TENSES TENSOR TENTED TENTHS TENURE TEPEES TERMED TERROR TERSER TESTED TESTER TETCHY TETHER TEXTED
THANES THANKS THATCH THAWED THEFTS THEIRS THEISM THEIST THEMED THEMES THENCE THEORY THESES THESIS
THETAS THIEVE THIGHS THINGS THINGY THINKS THINLY THIRDS THIRST THIRTY THONGS THORAX THORNS THORNY THOUGH
THRALL THRASH THREAD THREAT THREES THRESH THRICE THRIFT THRILL THRIVE THROAT THROBS THROES THRONE
THRONG THROVE THROWN THROWS THRUMS THRUSH THRUST THUMBS THUMPS THWACK THWART THYMES THYMUS TIARAS
TIBIAS TICKED TICKER TICKET TICKLE TICKLY TIDBIT TIDDLY TIDIED TIDIER TIDIES TIDILY TIDING TIEPIN
TIERED TIFFIN TIGERS TIGHTS TILDES TILERS TILING TILLED TILLER TILTED TIMBER TIMBRE TIMELY TIMERS
TIMING TINDER TINFUL TINGED TINGES TINGLE TINGLY TINIER TINKER TINKLE TINNED TINPOT TINSEL TINTED
TIPPED TIPPER TIPPET TIPPLE TIPTOE TIPTOP TIRADE TIRING TISANE TISSUE TITANS TITBIT TITHED TITHES
TITLED TITLES TITTER TITTLE TOASTS TOASTY TOCKED TOCSIN TODAYS TODDLE TOECAP TOEING TOFFEE TOGGLE
TOILED TOILER TOILET TOKENS TOLLED TOMATO TOMBOY TOMCAT TOMTIT TONERS TONGUE TONICS TONING TONNES
TONSIL TOOLED TOOTED TOOTHY TOOTLE TOPICS TOPPED TOPPER TOPPLE TOQUES TORERO TORPID TORPOR TORQUE
TORRID TORSOS TORTES TOSSED TOSSER TOSSES TOTALS TOTEMS TOTING TOTTED TOTTER TOUCAN TOUCHE TOUCHY
TOUPEE TOURED TOUSLE TOUTED TOWARD TOWELS TOWERS TOWING TOWNIE TOXINS TOYING TRACED TRACER TRACES
TRACKS TRACTS TRADED TRADER TRADES TRAGIC TRAILS TRAINS TRAITS TRAMPS TRANCE TRASHY TRAUMA TRAVEL
TRAWLS TREADS TREATS TREATY TREBLE TREMOR TRENCH TRENDS TRENDY TRIADS TRIAGE TRIALS TRIBAL TRIBES
TRICES TRICKS TRICKY TRICOT TRIFLE TRIKES TRILBY TRILLS TRIMLY TRIPES TRIPLE TRIPLY TRIPOD TRITER
TRITON TRIUNE TRIVET TRIVIA TROIKA TROLLS TROOPS TROPES TROPHY TROPIC TROUGH TROUPE TROUTS TROVES
TROWEL TRUANT TRUCES TRUCKS TRUDGE TRUEST TRUISM TRUMPS TRUNKS TRUSTS TRUSTY TRUTHS TRYING TRYOUT
TRYSTS TSETSE TUBERS TUBFUL TUBING TUBULE TUCKED TUCKER TUFFET TUFTED TUGGED TULIPS TUMBLE TUMORS
TUMOUR TUMULT TUNDRA TUNERS TUNEUP TUNICS TUNING TUNNEL TUPLES TURBAN TURBID TURBOS TURBOT TUREEN
TURFED TURGID TURKEY TURNED TURNER TURNIP TURRET TURTLE TUSKER TUSSLE TUTORS TUTTED TUXEDO TWAINS
TWANGS TWANGY TWEAKS TWEEDS TWEEDY TWEENS TWEETS TWEEZE TWELVE TWENTY TWERPS TWIGGY TWILLS TWINED TWINES
TWINGE TWIRLS TWIRLY TWISTS TWISTY TWITCH TYCOON TYPHUS TYPIFY TYPING TYPIST TYRANT UDDERS UGLIER
ULCERS ULLAGE ULSTER UMBELS UMBERS UMLAUT UMPIRE UNABLE UNBEND UNBENT UNBIND UNBOLT UNBORN UNCAGE
UNCLAD UNCLES UNCLIP UNCLOG UNCOIL UNCOOL UNCORK UNCURL UNDEAD UNDIES UNDOES UNDONE UNDULY UNEASE
UNEASY UNEVEN UNFAIR UNFELT UNFOLD UNFREE UNFURL UNHAND UNHOLY UNHOOK UNHURT UNIONS UNIQUE UNISEX
UNISON UNITED UNITES UNJUST UNKIND UNLACE UNLESS UNLIKE UNLOAD UNLOCK UNMADE UNMAKE UNMASK UNMOWN
UNPACK UNPAID UNPEGS UNPICK UNPINS UNPLUG UNREAD UNREAL UNREEL UNREST UNRIPE UNROLL UNRULY UNSAFE
UNSAID UNSEAL UNSEAT UNSEEN UNSENT UNSHOD UNSNAP UNSOLD UNSTOP UNSUNG UNSURE UNTIDY UNTIED UNTIES
UNTOLD UNTRUE UNUSED UNVEIL UNWARY UNWELL UNWIND UNWISE UNWORN UNWRAP UNZIPS UPBEAT UPCAST UPDATE
UPENDS UPHELD UPHILL UPHOLD UPKEEP UPLAND UPLIFT UPLINK UPLOAD UPMOST UPPERS UPPING UPPITY UPRATE UPRISE
UPROAR UPROOT UPRUSH UPSETS UPSHOT UPSIDE UPTAKE UPTICK UPTIME UPTOWN UPTURN UPWARD UPWIND URBANE
URCHIN URGENT URGING URINAL URSINE USABLE USAGES USEFUL USHERS USURER USURPS UTERUS UTMOST UTOPIA
UTTERS UVULAS VACANT VACATE VACUUM VAGARY VAGUER VAINER VAINLY VALETS VALISE VALLEY VALOUR VALUED
VALUER VALUES VALVES VAMPED VANDAL VANISH VANITY VAPING VAPORS VAPOUR VARIED VARIES VARLET VASSAL
VASTER VASTLY VAULTS VAUNTS VECTOR VEERED VEGANS VEGGIE VEILED VEINED VELLUM VELOUR VELVET VENDED
VENDOR VENEER VENIAL VENOMS VENOUS VENTED VENUES VERBAL VERGED VERGER VERGES VERIFY VERILY VERITY
VERMIN VERNAL VERSED VERSES VERSUS VERTEX VESPER VESSEL VESTAL VESTED VESTRY VETOED VETOES VETTED
VEXING VIABLE VICARS VICTIM VICTOR VICUNA VIDEOS VIEWED VIEWER VIGILS VIGORS VIGOUR VIKING VILELY
VILEST VILIFY VILLAS VINOUS VINYLS VIOLAS VIOLET VIOLIN VIPERS VIRAGO VIRGIN VIRILE VIRTUE VISAGE
VISCID VISION VISITS VISORS VISTAS VISUAL VITALS VIXENS VIZIER VOCALS VODKAS VOGUES VOICED VOICES
VOIDED VOLLEY VOLUME VOLUTE VOMITS VOODOO VORTEX VOTARY VOTERS VOTING VOTIVE VOWELS VOWING VOYAGE
VOYEUR VULGAR WADDED WADDLE WADERS WADING WAFERS WAFFLE WAFTED WAGERS WAGGED WAGGLE WAGING WAGONS
WAILED WAISTS WAITED WAITER WAIVED WAIVER WAIVES WAKENS WAKING WALKED WALKER WALLAH WALLED WALLET
WALLOP WALLOW WALNUT WALRUS WAMPUM WANDER WANGLE WANING WANNER WANTED WANTON WAPITI WARBLE WARDED
WARDEN WARDER WARIER WARILY WARMED WARMER WARMLY WARMTH WARMUP WARNED WARPED WARRED WARREN WASABI
WASHED WASHER WASHES WASTED WASTER WASTES WATERS WATERY WATTLE WAVERS WAVIER WAVILY WAVING WAXIER
WAXING WAYLAY WEAKEN WEAKER WEAKLY WEALTH WEANED WEAPON WEARER WEASEL WEAVED WEAVER WEAVES WEBBED
WEBCAM WEDDED WEDGED WEDGES WEDGIE WEEDED WEEDER WEEKLY WEENIE WEEPER WEEVIL WEIGHS WEIGHT WEIRDO
WELDED WELDER WELKIN WELLED WELLIE WELTED WELTER WENDED WETTED WETTER WHACKS WHACKY WHALED WHALER
WHALES WHAMMY WHARFS WHEELS WHEEZE WHEEZY WHELKS WHELPS WHENCE WHERRY WHIFFS WHILES WHILST WHIMSY
WHINED WHINER WHINES WHINGE WHINNY WHIRLS WHIRRS WHISKS WHISKY WHITEN WHITER WHITES WHOLES WHOLLY WHOOPS
WHOOSH WHORLS WICKED WICKER WICKET WIDELY WIDENS WIDEST WIDGET WIDOWS WIDTHS WIELDS WIENER WIFELY
WIGEON WIGGED WIGGLE WIGGLY WIGWAM WILDER WILDLY WILFUL WILIER WILING WILLED WILLOW WILTED WIMPLE
WINCED WINCES WINDED WINDER WINDOW WINDUP WINERY WINGED WINGER WINING WINKED WINKLE WINNER WINNOW
WINTER WINTRY WIPERS WIPING WIRIER WIRING WISDOM WISELY WISEST WISHED WISHES WITHER WITHIN WIZARD
WOBBLE WOBBLY WOEFUL WOLFED WOLVES WOMBAT WONDER WONTON WOODED WOODEN WOOFED WOOFER WOOING WOOLEN
WOOLLY WORDED WORKED WORKER WORLDS WORMED WORSEN WORTHY WOUNDS WOWING WRACKS WRAITH WRASSE WRATHS
WREAKS WREATH WRECKS WRENCH WRESTS WRETCH WRIEST WRIGHT WRINGS WRISTS WRITER WRITES WRITHE WRONGS
WYVERN YACHTS YAHOOS YAKKED YAMMER YANKED YAPPED YARROW YAWING YAWNED YEARLY YEARNS YEASTS YEASTY
YELLED YELLOW YELPED YEOMAN YEOMEN YIELDS YIPPED YIPPEE YODELS YOGURT YOKELS YOKING YONDER YOUTHS
YOWLED YUCCAS YUPPIE ZAGGED ZANDER ZANIER ZAPPED ZAPPER ZEALOT ZEBRAS ZENITH ZEPHYR ZEROED ZEROES
ZEROTH ZESTED ZIGGED ZIGZAG ZINGED ZINGER ZINNIA ZIPPED ZIPPER ZIRCON ZITHER ZODIAC ZOMBIE ZONING
ZOOMED ZOUNDS ZYDECO ZYGOTE
