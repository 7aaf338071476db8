easy-1: HILL CHAIR HILLSIDE AIRPORT DOWNSTAIRS STILL CHILLY OUTSIDE SIDE CHILDHOOD WHILE SPILL GORILLA BESIDE INSIDE PILLOW ARMCHAIR FILL CHILL FAIR / CH AIR ILL SIDE
easy-2: MIGHTY SIGHT EIGHT THOUGHT THOUGHTFUL MIDNIGHT TONIGHT CHEERFUL UPRIGHT BRIGHTNESS FORGETFUL HEIGHT HANDFUL SLEIGH TIGHT WEIGHT BROUGHT KNIGHT NIGHT DELIGHTFUL / FUL IGHT NIGHT OUGHT
easy-3: LIGHTHOUSE HEIGHT LIGHTER TIGHT SUNRISE SUNLIGHT UNLOCK MOONLIGHT SLIGHT DELIGHT DELIGHTFUL UNLUCKY LIGHTNING SUNSHINE ALLIGATOR SUNNY UNLESS STARLIGHT DAYLIGHT LIGHT / SUN UNL IGHT LIGHT
easy-4: SHUTTER GOAT CLUTTER TRAIL RAILWAY SAIL NAIL PAIL BUTTERCUP TAIL COAT SAILOR RAIL BOAT SAILING TAILOR MAILBOX FLUTTER SAILBOAT SNAIL / AIL OAT SAIL UTTER
easy-5: LOWEST TOWEL FLOW SHOWER FOLLOW VOWEL POWERFUL ALLOW HOLLOW CLOWN HOWEVER SUNFLOWER OVERFLOW BLOW SHOWN FLOWER POWER LOWER TOWER HOWL / OW LOW OWE OWER
easy-6: KNOWN THROW CARROT GROWN DOWN ARROW GROWL SPARROW GROW GOWN NARROW FROWN PARROT BORROW WHEELBARROW PROWL TOWN CLOWN BROWN SHOWN / OWN ROW ARRO ARROW
easy-7: HORRIBLE STUMBLE STEEP WEEKEND SWEET TUMBLE SHEEP CREEP SWEEP WEED SLEEPING JUMBLE BUMBLEBEE SWEETNESS ENJOYABLE BLEND KEEP BETWEEN MARBLE SEAWEED / BLE EEP WEE UMBLE
easy-8: BEGINNING SING TELLING PUDDING PLANNING GINGER SINGLE FEELING WINNING FALLING SINGER STRONGER RUNNING DANGER NINE EVENING MEANING LONGER LIGHTNING SPINNING / ING NGER NING NNING
easy-9: KITCHEN BATCH FOREHEAD OVERHEAD BREAD COMPLAIN PLAIN READ LEADER SPREAD THREAD INSTEAD PITCH ALREADY READY LATCH EXPLAIN READING READER AHEAD / EAD TCH READ PLAIN
easy-10: SHIRT STAIR PAINT ARMCHAIR FAIRY AIRPORT PAIR HAIRCUT CHAIN DAIRY HAIR FAIR GRUMBLE REPAIR CHAIR THIRTEEN DOWNSTAIRS THIRTY HUMBLE TUMBLE / AIR HAIR HIRT UMBLE
easy-11: LOUDER CLOUD PROGRESS PROWL SPROUT PROJECT PROUD IMPROVE PROVE RECTANGLE PROTECTION PROUDLY PROVIDE PROTECT ALOUD CONNECTION LOUD ELECTION INSECT PROMISE / ECT PRO LOUD ECTION
easy-12: BOTHER WHETHER BATHROOM FATHER NEITHER SOUTHERN GATHER TOGETHER FEATHER LEATHER MOTHER UNDERNEATH NORTHERN BREATH RATHER GRANDFATHER GRANDMOTHER EITHER WEATHER FURTHER / ATH THER ATHER GRAND
easy-13: POTION CONVERSATION CONDITION CORRECTION NATION PROTECTION LOCATION REFLECTION INFORMATION SECTION PERMISSION VACATION EDUCATION ELECTION COLLECTION POSITION ADDITION DICTIONARY FRACTION CONNECTION / CON TION ATION ECTION
easy-14: PLAYING PLAYFUL YESTERDAY DISPLAY PLAYTIME PLAYER SOMETIMES HOLIDAY PLAY PLACE BEDTIME LUNCHTIME PLANK BIRTHDAY TODAY DAYTIME TIME TIMBER PLATFORM PLAYGROUND / DAY PLA PLAY TIME
easy-15: DRIBBLE RAINDROP STRAIGHT SCRIBBLE GRAIN RAILWAY MAIL TRAIN DRAIN SPRAIN RAIN RAINBOW TAILOR TERRIBLE BRAIN HORRIBLE TRAINER RAINCOAT MAILBOX RAIL / AIL RAIN RIBBLE RRIBLE
easy-16: LOOKING BARKING TAKING MAKING BAKING DRINKING COOKIE LOOK TALKING KING COOKING WAKING COOK GLOOM WALKING BLOOM WORKING BALLOON PARKING THINKING / COO LOO KING AKING
easy-17: SOMETHING SUNSHINE WASHING THIRTY THINK ANYTHING NOTHING TEACHING BEHIND SHINE REACHING MACHINE THIRTEEN THIRSTY THICK THIRST EVERYTHING THINKING THIRD THING / HIN THIR THING EACHING
easy-18: INSTRUMENT INSPECT TOOTHPASTE INSTEAD BLISTER STEER INSECT OYSTER DOWNSTAIRS INSIDE AGAINST ROOSTER FASTER MASTER HAMSTER INSTRUCTION MONSTER FOOTSTEP WESTERN TOASTER / INS STE STER INSTRU
easy-19: OVERFLOW GLOW MOVE EXCELLENT ALLOW FLOW FLOWER HOLLOW FELLOW LOWEST CLOVER TELLING OVER SWALLOW YELLOW SWELL RECOVER WELL BELL MELLOW / ELL LOW LLOW OVER
easy-20: ENDLESS CUDDLE MUDDLE MIDDLE FEELING SLEEPING SADDLE SUDDENLY PUDDING CANDLE PADDLE WORKING HUDDLE PUDDLE DOODLE WADDLE RIDDLE FIDDLE BUNDLE LADLE / DLE ING DDLE UDDLE
easy-21: INSTRUMENT MENTION SEASON EQUIPMENT STATEMENT EXPERIMENT BOOKCASE REASON MOMENT BASEBALL FEAST PLEASE PAVEMENT AMUSEMENT EXCITEMENT YEAST BASEMENT EAST TEASE ENJOYMENT / ASE EAS MENT EMENT
easy-22: FOOT SELFISH JELLYFISH WISH FOOTPRINT FOOTSTEP RADISH FINISH STARFISH STARLIGHT STARE FOOLISH VANISH POLISH PUBLISH BAREFOOT FOOTBALL FISH GOLDFISH DISH / ISH FISH FOOT STAR
easy-23: PLASTER BATTER WHITE BITE QUITE MUTTER EXCITING OTTER BUTTERFLY EXCITE HEATER EXCITEMENT WRITE KITE WRITER POSTER AFTERNOON POLITE EXCHANGE EXCELLENT / EXC ITE TER TTER
easy-24: BRAKE BRACKET PIRATE PRIVATE STATEMENT CELEBRATE SEPARATE LOCATE BRAIN DECORATE BRAND WATERFALL GRATEFUL CATERPILLAR LATE CRATE SWEATER PLATE CRATER BRACELET / ATE BRA CELE RATE
easy-25: WEAK GLOVE REINDEER GLOOM BUTTER KIND FIND GRIND REMIND BEHIND BUTTERCUP WEAR WINDMILL CLUTTER GLOW WIND MUTTER SWEATER SHUTTER UNWIND / GLO IND WEA UTTER
easy-26: TABLET SUITABLE SENSIBLE CRASH STABLE FLASH TABLE SMASH VISIBLE SEASHORE WASH IMPOSSIBLE COMFORTABLE WASHING SPLASH VEGETABLE DASH FASHION PORTABLE WASHABLE / ASH BLE SIBLE TABLE
easy-27: AHEAD HEALTHY OVERHEAD HEARD HEAVY CAREFUL BUTTERCUP CARELESS WHEAT HAMSTER HEATER SCARECROW CARE HEAR SCATTER CATERPILLAR HEART HEAD SCARE HEALTH / HEA TER CARE HEALTH
easy-28: DANCE DANCER BRANCH BRAND PRANCE AMBULANCE ADVANCE RANCH BRAIN PANCAKE ENTRANCE BALANCE DANGER GLANCE DANGLE DISTANCE BRAVE BRACKET DANGEROUS CHANCE / ANC BRA ANCE DANG
easy-29: AGREEMENT OVER BASEMENT PAVEMENT ORNAMENT DELIVER CLOVER OVERFLOW EVERYONE WHENEVER EXPERIMENT COVER OVEN PAYMENT AMUSEMENT RECOVER DISCOVER EXCITEMENT STATEMENT REMOVE / VER MENT OVER EMENT
easy-30: SPOTLESS FAINT WINTER COUNTER FOOTPRINT SPRING MESS USELESS SPLINTER YESTERDAY BRIGHTER DRESS PRINTER BATTERY SPACESHIP KINDNESS PRINCE PRINT SUCCESS PRINCESS / IN ESS TER PRIN
easy-31: POUND EXPLORE SPLASH UNDERNEATH DISPLAY PLAYER EXPLAIN BOUND ROUND PLANNING PLAY PLAYFUL PLAYING EXPLANATION PLAYTIME WORKING TEACHING PLACE PLAYGROUND REPLACE / ING PLA OUND PLAY
easy-32: COMPLAIN SPARK COMPARE PARKING PARADE APART BEAN COMPUTER PARTNER PARTY PREPARE PARDON SPARE APARTMENT SPARKLE COMPANION PARK SEPARATE PART LEAN / PAR COMP PARK PART
easy-33: OVERHEAD EAST NEVER OVER BEAST FOREVER OVERCOAT CONVERSATION DRIVER SHIVER EVERY SILVER LEAST OVERFLOW WHENEVER EVERYONE WHATEVER YEAST FEAST EVER / VER EAST EVER OVER
easy-34: CLOWN NEWSPAPER OVERFLOW PAPER BEACH WALLET WALLPAPER SHAPE SUNFLOWER REACH BLOW TEACH WALL EACH PEACH TEACHING WILLOW SWALLOW FELLOW REACHING / LOW EACH WALL PAPER EACHING
easy-35: MICROSCOPE TELESCOPE SPOUT COUNTRY MOUTHFUL ACCOUNT MOUTH SCOOTER COUNTER SOUTHERN OUTSIDE SPROUT SCORE DISCOVER DISCOUNT SOUTH SCOUT OUTLINE TROUT COUNT / ER OUT SCO OUTH COUNT
easy-36: CRUNCH GRUMPY JUMBLE CRUSH GRUMBLE RUMBLE CRUMBLE TUMBLE REMEMBER BUMBLEBEE SCRAMBLE TREMBLE CRUST CUCUMBER STUMBLE CRUMPLE HUMBLE TRUMPET MUMBLE THIMBLE / CRU MBER MBLE RUMP UMBLE
easy-37: VARIOUS OBVIOUS GENEROUS HOUSE PRECIOUS GREENHOUSE PARTNER DINNER NERVOUS CONTAINER BLOUSE BEGINNER HOUSEHOLD CLEANER DANGEROUS FURIOUS MANNER DELICIOUS BANNER CURIOUS / NER OUS IOUS NNER HOUSE
easy-38: WAKING TALKING SHOELACE TAKING SHOULD HOPELESS WRITE MAKING SHOVEL BAKING WRITING HOPPING HOPEFUL SHOPPING SHAKING BUILDING WRITER SHOCK PLAYING HOPE / HOP ING SHO WRIT AKING
easy-39: CARELESS RIDE STRAWBERRY CARD SEASIDE SCARECROW BLUEBERRY BLACKBERRY DIVIDE DECIDE CARTOON PRIDE CARRY RIDER BRIDE CHERRY RASPBERRY MERRY CART BERRY / CAR IDE ERRY RIDE BERRY
easy-40: ANKLE SWING SPARKLE TWINKLE SHRINK PICKLE BLINK THINKING WINK TRICKLE WINDMILL PRICKLE BUCKLE THINK SPRINKLE WINTER TICKLE FRECKLE WRINKLE WINNING / IN KLE WIN ICKLE THINK
easy-41: BEGINNER LAND GRANDMOTHER SAND MANNER MANAGE MOTHER NERVOUS SANDAL COMMAND CLEANER DEMAND SANDY CANDLE BANDAGE BAND THOUSAND OTHER BOTHER SNOWMAN / AND MAN NER SAND OTHER
easy-42: COMPANION CHAMPION ELEVEN OCCASION LOBSTER POLLUTION MASTER CORRECTION MONSTER CLEVER ELEVATOR OYSTER MISSION LEVEL DECISION TELEVISION PERMISSION VISION DIVISION DICTIONARY / ION LEV STER ISION MISSION
easy-43: FLICKER SUPPER SHOELACE FIREPLACE RACE HELICOPTER COPPER PLACE GRACE UPPER ZIPPER NECKLACE SLICE DELICIOUS FLIPPER POLICE PUBLIC REPLACE TRACE GRACEFUL / LIC LACE PPER RACE REPLACE
easy-44: FRIGHT PRINCE BIRTHDAY KNIGHT EIGHTEEN HOLIDAY TONIGHT DAYTIME SPRING UPRIGHT PRINTING PRICKLE DAYLIGHT EIGHTY TAUGHT BRIGHTNESS EIGHT BRIGHTER HEIGHT PRICE / DAY PRI IGHT EIGHT RIGHT
easy-45: THING EACH MACHINE FACE TEACHING SPACE BEACH THINK THINKING TEACH SUNSHINE PEACEFUL BRACELET REACHING PEACH REACH TEACHER PALACE NECKLACE SOMETHING / ACE HIN ING EACH THIN
easy-46: TRAINER MANNER LANDING PRINTING BRING DINNER SINCE PRINCESS RING JINGLE SING DRINKING EARRING BENDING BUILDING STRING ENDING SPRING SINGER BUSINESS / IN ING NER RING NDING
easy-47: INFORMATION CREATION CELEBRATE NATIONAL IMAGINATION UNIFORM LOCATION STATION PLATFORM DECORATE PERFORM EDUCATION LATER CALCULATOR CRATE FLATTER POPULATION FORM OPERATION RELATION / ER LAT FORM RATE ATION
easy-48: BEFORE CRATER OLDEST SHELTER HARVEST CRACK CONTAIN BUTTER CONTEST CONTAINER FOREST REST TALLEST INTEREST CONTENT BIGGEST OTTER FOREVER SCATTER FOREHEAD / EST TER CONT FORE CONTAIN
easy-49: SWEETNESS SWEEP TALKING SHEEP UPPER SWEET KEEPER ASLEEP DEEP SWEATER THINKING SLEEPY SWELL WALKING STEEP WORKING COOKING SLEEP PERFORM SLEEPING / ER EEP SWE KING SLEEP
easy-50: MAKING BARKING SURPRISE BAKING SWEETNESS BUSINESS HAPPINESS STANDING WORKING ILLNESS JINGLE TAKING KIND SADNESS KINDNESS SUNRISE BRISTLE WAKING NEST SHAKING / ING RIS KIND NESS AKING
easy-51: OPINION SHOPPING CRUMBLE CAMPING STUMBLE MUMBLE WRAPPING SLEEPING SKIPPING CLAPPING JUMPING DRIPPING HUMBLE DROPPING BUMBLEBEE STOPPING HOPPING TUMBLE RUMBLE HAPPINESS / PIN PING PPING UMBLE OPPING
easy-52: PLEASE HONEST MAPLE THRONE SIMPLE PURPLE DIMPLE PLEASURE PLENTY WRONG APPLE PINEAPPLE TEMPLE RIPPLE SAMPLE STRONGEST CONE EXAMPLE BONE TOPPLE / ONE PLE MPLE PPLE RONG
easy-53: STABLE MUSTARD STARE STALK STARLIGHT CUSTARD BOTTLE RUSTY STALL WHISTLE BRISTLE SPOTLESS THISTLE CATTLE CASTLE GUST DUSTY START RUSTLE STARFISH / STA TLE UST STAR ISTLE
easy-54: TRACK BACK BLACKBIRD BRACELET GRACEFUL CRACKER TACKLE CRACKLE BLACK RACCOON LOCKER SNACK BLACKBOARD RACE ATTRACTION TRACE BLACKBERRY TRACTOR STICKER GRACE / ACK RAC CKER RACE BLACK
easy-55: QUESTION ELEVATOR EMOTION TELEPHONE TREAT NATION BREATH GREAT CREATURE USELESS FEATURE CREATION VACATION POPULATION CELEBRATION CREATE DECORATION OPERATION EXPLANATION MENTION / RE ELE REAT TION ATION
easy-56: BOULDER SHOUT THOUGHT LIGHTHOUSE ALTHOUGH GREENHOUSE SHOCK HEALTHY SHOPPING HEALTH WOULD SHOWN THOUSAND THOUGH HOUND SHORE SHOWER WEALTH SHOULD SHOULDER / HOU SHO ULD EALTH THOUGH
easy-57: OPERATION DECORATION GRACEFUL CELEBRATION VACATION ENVELOPE USEFUL HOPELESS BRACELET EDUCATION RACE SELECT ROPE GRATEFUL CAREFULLY SLOPE HOPEFUL INVITATION HOPE TELESCOPE / ELE OPE RAC EFUL ATION
easy-58: STAND UNLESS LESS PADDLE STANDARD SANDY SADDLE CUDDLE CARELESS SAND EXPAND COMMAND HANDLE ENDLESS GRAND SANDAL MIDDLE MUDDLE SANDWICH NOODLE / LE AND DDLE LESS SAND
easy-59: CARELESS EAST LEAST SEASON YEAST FEAST SEASIDE PURPLE BEAST LESSON PLEASURE HOPELESS USELESS REASON HARMLESS ENDLESS SONG TALLEST SPOTLESS PEOPLE / LE ON EAS EAST LESS
easy-60: WOODEN STUMBLE HIDE GARDEN PRIDE ACCIDENT DECIDE DENTIST SUDDENLY STUMP GOLDEN BUMBLEBEE STUDENT HARDEN DIVIDE TUMBLE GLIDE STUCK RIDER DENT / DEN IDE STU DENT UMBLE
easy-61: CLEVER WHEREVER MYSTERY GRAVEL ELEVEN EVERYONE EVERYTHING ENVELOPE TRAVEL SHOVEL WHENEVER EVER NEVER TELEVISION BATTERY ELEVATOR EVERY WHETHER LEVEL LOVELY / VEL WHE ELEV EVER TERY
easy-62: BOUGHT LIGHT STRAIGHT BROUGHT BRIDGE DELIGHT EIGHTEEN BRIGHT BRING BRISTLE LIGHTER EIGHTY MIDNIGHT NIGHT SLIGHT KNIGHT SIGHT DELIGHTFUL TONIGHT DAYLIGHT / BRI GHT IGHT LIGHT NIGHT
easy-63: WING STALL INVITING OPERATION DROPPING TALL SENDING STOPPING DRINKING STALK ENDING TALKING WALKING EXPERIMENT KEEPER TALK SINGER KING TEMPERATURE TAKING / ING PER TAL KING ENDING OPPING
easy-64: COOK DECORATE ACORN CORNER IMAGINATION DECORATION THORN DONATION POPULATION STATION UNICORN BOOKMARK CORN VACATION HORN MORNING ORNAMENT BOOKCASE CORRECTION POPCORN / OOK ORN CORN TION ATION DECOR
easy-65: INVISIBLE DRESS OCCASION ADDRESS DECISION PRESS EXPRESS SENSIBLE POSSIBLE VISION PERMISSION MISSION FLEXIBLE FOREST VISIBLE HORRIBLE TELEVISION PROGRESS DIVISION VISITOR / VI IBLE RESS SION SIBLE MISSION
easy-66: OTHER RATHER PARADE GRACE GRAND TRADE FEATHER TOGETHER GRATEFUL GRADE GRAVEL GRANDMOTHER GRAIN ANOTHER GRANDFATHER LEATHER RADISH GRAVITY CRADLE GRACEFUL / GRA RAD EFUL THER ATHER GRAND
easy-67: BOARD UPSTAIRS BACKYARD CUPBOARD MISTAKE BLIZZARD STARE BACK ADJUST CUSTARD TRUST KEYBOARD BACKPACK BLACKBOARD BACKWARD CARD PARDON STAIR BACKGROUND GARDEN / ACK ARD STA UST BACK BOARD
easy-68: UPRIGHT BRIGHTNESS PILLOW DAYLIGHT DAUGHTER DELIGHT BRICK BRIGHT FRIGHT SLIGHT SWALLOW THOUGHTFUL WEIGHT BRIDE BRIGHTEN BRING LIGHTNING BRIGHTER BOUGHT SUNLIGHT / BRI GHT IGHT LLOW LIGHT BRIGHT
easy-69: CONNECTION CAREFUL ACTION BAREFOOT PROTECTION REFLECT ELECTRICITY SECTION ELECTION FICTION SUBTRACTION REFLECTION DIRECTION USEFUL SELECT GRATEFUL PEACEFUL COLLECTION DICTIONARY CAREFULLY / REF EFUL LECT CTION ECTION CAREFUL
easy-70: RING COST ELECTION STRING COLLECT COLLECTION MOST POSTCARD ALMOST POSTAGE REFLECT FROSTY PRINT SELECT PROTECT PRINTING REFLECTION ELECTRIC ELECTRICITY EFFECT / ECT OST RIN LECT LECTION ELECTRIC
easy-71: RANCH PREPARE PORTABLE RIDGE PRANCE TRANSPORT FIREPLACE GRAND AIRPORT FRIDGE RANGE REPORT REPLACE REPAIR SHORT SUPPORT PORRIDGE REPEAT IMPORTANT BRIDGE / ORT RAN REP PORT RIDGE REPLACE
easy-72: ANYTHING BAKERY THINKING PAINTING SENDING EVERYONE BAKING BATTERY EVERY SOMETHING ENDING WASHING MEETING TAKING NOTHING MAKING MYSTERY EVERYTHING SHAKING WAKING / ERY ING AKING EVERY THING ENDING
easy-73: SENSIBLE GROW TERRIBLE HORRIBLE FROWN TOMORROW INVISIBLE MARRY NARROW PORRIDGE CROWN POSSIBLE SORROW ARROW CARRY ARRIVE CROWD IMPOSSIBLE EARRING CARRIAGE / RR ARR ROW IBLE RROW POSSIBLE
easy-74: STREAM POINT GREAT POINTER TREAT BREATH WRAPPER APPEAR PINE HAPPY DISAPPEAR APPOINT PINEAPPLE POINTING SPINE HAPPINESS TREASURE HAPPEN WRAPPING APPLE / IN APP REA PINE POINT APPEAR
easy-75: SUPPORT QUANTITY FROWN DOWNSTAIRS SPORT GOWN FANTASTIC PORTABLE GROWN REPORT LANTERN STAIR BROWN TRANSPORT IMPORTANT AIRPORT REPAIR STABLE SHOWN KNOWN / ST AIR ANT OWN ABLE PORT
easy-76: SAME BADGER FRAME DANGEROUS ORANGE SHAME NAME RANGE WASHABLE STRONGER SHARP STRANGER FLAME LONGEST GAME SHAPE SHADE ORNAMENT STRONGEST SHALLOW / ST AME NGE SHA RANGE STRONGE
easy-77: CARE CART CARRIAGE CAREFUL CAREFULLY STANDING SQUARE CARELESS BANDAGE UNDERSTAND SCARE CARTON PARENT CARROT SANDAL SCARECROW STANDARD PANDA POSTCARD STAND / AR CAR ANDA CARE STAND CAREFUL
easy-78: HOUND AROUND GROUND BOUND AMOUNT BOUNCE PLAYGROUND BACKGROUND ANNOUNCE COUNTRY ROUND GROWL POUND SURROUND SOUND UNDERGROUND PLAY GROWN MOUND GROW / OUN GROW OUND PLAY ROUND GROUND
easy-79: EFFECT SELECT PORRIDGE SCARECROW BORROW CORRECTION ELECTRICITY FIREWOOD TIRED WIRE COLLECTION FIRE FIREPLACE CORRECT CAMPFIRE CONNECTION DIRECTION DIRECTOR ENTIRE DIRECT / DIR ECT IRE ORR FIRE ECTION
easy-80: MOTION SNOWFLAKE FLAKE CORRECTION FLATTER SNOWBALL BALLOON SCATTER FOOTBALL BASKETBALL ATTEND SNOWMAN ADDITION SNOW FLASH CONVERSATION FLAME CHATTER ATTENTION BATTER / FLA ATTE BALL SNOW TION ATTER
easy-81: CONDITION ADDITION COMPETITION INSPECT INSECT SECTION QUESTION SUBTRACTION FRACTION PROTECT SUBJECT POSITION TRADITION RESPECT CONNECT ATTRACTION REFLECTION ELECTRICITY COLLECTION DICTIONARY / CO ECT TION DITION ECTION RACTION
easy-82: CHUCKLE LUCKY MYSTERY BUCKLE PLUCK DUCK DUCKLING WESTERN PLASTER KNUCKLE MONSTER STICKY UNLUCKY LUCK BLISTER TRICKY STEER MASTER SISTER STUCK / ST UCK ICKY LUCK STER UCKLE
easy-83: CUSTARD SPLENDID RIDER STAMP WANDER UNDERGROUND STAGE WONDERFUL WONDER SLENDER BLENDER UNDERWATER CALENDAR REMINDER UNDERNEATH LEND STALK BLEND INDEED UNDERSTAND / ER ND STA LEND NDER UNDER
easy-84: DELICIOUS TONIGHT SHIVER PRECIOUS CURIOUS TIGHTEN DELIGHT SHEEP FURIOUS VARIOUS HEEL RIVER SHEET SERIOUS DELIGHTFUL RIGHT DELIVER OBVIOUS MOONLIGHT DRIVER / DEL HEE IGHT IOUS IVER RIOUS
easy-85: PAIR PLAYGROUND EXPLANATION PAINT AIRPORT SUPPORT REPEAT REPORT SPLASH PLACE REPTILE PLAYER IMPORTANT PAIL PAINTING REPAIR FIREPLACE PAINTER PLAY REPLACE / RE PAI PLA PORT PAINT PLACE
easy-86: MINE FOOTPRINT PRINCESS MIND KINDNESS PRINTING DRUMMING GRIND UPRIGHT WIND SPRINKLE PRINT BEHIND REMIND SPRING HUMMING REMINDER PRINTER FIND SWIMMING / IN IND PRIN MMING PRINT REMIND
easy-87: CARDBOARD POOL FOOLISH THOUGHT STOOL TOOTHBRUSH CARROT TOOTHPASTE BROUGHT CARTOON THOUGH THOUGHTFUL CARTON TOOTH ENOUGH TOOL BOUGHT SCHOOL COOL STOOD / TH CAR OOL TOO OUGH OUGHT
easy-88: PATTERN TOAST FOOLISH POLISH GLITTER WESTERN FASTER PUBLISH BLISTER COAST GLIMMER TOASTER BOAST GLISTEN LISTEN ROOSTER MASTER ROAST GLIDE SISTER / GLI LIS TER OAST STER LISTEN
easy-89: TRADITION TELEVISION INVITATION HOSPITAL COMPANION SUITABLE INVENTION ACTION FASHION DECORATION DECISION CAPITAL COMPUTER COMPLAIN DIVISION COMPARE VISION COMPETITION RELATION IMAGINATION / IN ION ITA COMP TION VISION
easy-90: BUMBLEBEE REMARK TREMBLE TABLET CRACKLE STUMBLE TUMBLE REMINDER SENSIBLE REMOVE INVISIBLE VALUABLE VISIBLE REMIND RUMBLE SCRAMBLE IMPOSSIBLE JUMBLE POSSIBLE BLENDER / BLE REM SIBLE UMBLE REMIND POSSIBLE
easy-91: SIXTEEN SLEEP REINDEER DEEP ASLEEP GREETING SHEEP STEEP SLEEPY KEEP FIFTEEN CHEER KEEPER NINETEEN FOURTEEN GREENHOUSE AGREE SLEEPING STEER CREEP / EE IN EEP GREE TEEN SLEEP
easy-92: SIXTEEN GREEN WEIGH NINETEEN TEETH SEVENTEEN STEEP HEIGHT HOUSE STEEL BETWEEN GREENHOUSE SEVEN THIRTEEN SEVENTY EIGHTEEN SEVERAL EIGHTY SCREEN FOURTEEN / EEN TEE EIGH SEVE TEEN HOUSE
easy-93: STEER MIGHTY MOONLIGHT BOUGHT FRIGHT DAYLIGHT STEEL EIGHTEEN CAUGHT MIDNIGHT TIGHTEN UPRIGHT THOUGHT LIGHTER BRIGHTEN LAUGHTER TAUGHT DAUGHTER SUNLIGHT BROUGHT / GHT IGHT STEE AUGHT IGHTE OUGHT
easy-94: AGE CARRIAGE BEAK STAGE POSTCARD SNEAK IMPOSSIBLE WEAK POSTER CABBAGE POST LUGGAGE PAGE POSITION SQUEAK LOST BREAKFAST POSSIBLE POSTAGE ROOSTER / ST AGE EAK POS POST POSSIBLE
easy-95: THROUGH THOUGHT DECORATE UPRIGHT BRIGHTNESS THOUGH CRATE TAUGHT BRIGHT ENOUGH CLOUD RIGHT BRIGHTER ALTHOUGH CLOVER FRIGHT CLOWN EIGHTEEN PIRATE ROUGH / CLO GHT OUGH RATE RIGHT THOUGH
easy-96: FIREPLACE SHOELACE PLACE THIRTY BLACK RACE FIREWORKS PALACE UPSTAIRS THIRSTY GRACEFUL THIRST FIREWOOD CAMPFIRE FIRST DOWNSTAIRS NECKLACE FIRE BLACKBERRY LACE / ACE IRS FIRE LACE BLACK STAIRS THIRST
easy-97: COMPLAIN VACATION CREATION CALENDAR PANCAKE SANDAL IMAGINATION EXPAND PANDA STANDARD EXPRESS NATION COMPANION NATIONAL DONATION BANDAGE EXPLORE EXPLAIN EXPLANATION INFORMATION / AN EXP ANDA COMP LAIN ATION NATION
easy-98: PORTABLE DANGER IMPORTANT CHANGE SUPPORT RANGER COMFORTABLE CERTAIN ENTERTAIN SINGER ENTRANCE STRANGE ARRANGE CURTAIN FINGER STRANGER AIRPORT DANGEROUS ORANGE TRANSPORT / ANGE PORT TRAN INGER RANGE RTAIN ORTABLE
easy-99: TELLING DIMPLE DUCKLING LANDING INSTRUMENT SPELLING SAILING CALLING TEMPLE CRUMPLE CEILING DRUMMING GRUMBLE DUMPLING ISLAND CRUMBLE FEELING RUMBLE LAND FALLING / ING RUM LAND LING MPLE LLING RUMBLE
easy-100: LONGEST CHIME WRONG LONELY ALONE STRONG TROUSERS TROUT UNDERWATER STRONGER STRONGEST ALONG LONG TROUBLE MACHINE BELONG SONG CHICK LONGER WATERMELON / ER CHI LON ONG LONG TROU WATER STRONG
middling-1: BEND CALENDAR SHUTTER INFORMATION MATTER BATTER BENDING WEEKEND MATCH PATTERN BATTERY SCATTER TOASTER CLIMATE LEND BUTTERFLY ATTEND ATTENTION CHATTER FLATTER / AT END TER ATTER
middling-2: UNLESS CARELESS HARMLESS SUCCESS FITNESS REASON SONG SEASON SPOTLESS PRINCESS TELESCOPE LESSON SMALLEST ADDRESS LESS HAPPINESS HELPLESS DRESS FEARLESS USELESS / ESS LES SON LESS
middling-3: YARD HARDEN BLACKBERRY CUPBOARD FIREPLACE KEYBOARD BLACKBIRD GARDEN BACKWARD MUSTARD NECKLACE POSTCARD STANDARD BLACKBOARD AWKWARD ABOARD PALACE BLACK SHOELACE LACE / ARD LACE BLACK BOARD
middling-4: GIGGLE RECTANGLE STRANGER ANGRY RANGE BRAND JUNGLE GRAND TRIANGLE ANGLE GRANDMOTHER SNUGGLE DANGLE ENTRANCE DRANK ARRANGE ORANGE RANGER TANGLE STRANGE / GLE RAN ANGLE RANGE
middling-5: UNDERGROUND REMINDER BLENDER OUNCE UNDERWATER THUNDER TOLD UNDERSTAND UNFOLD BLUNDER SLENDER UNDERLINE UNDER COLDER POWDER OLDER FOLDER SHOULDER FOLD UNDERNEATH / ER OLD NDER UNDER
middling-6: BEWARE SPARE SCARECROW STARE AWARE CARE SCARE MUSTARD GRATEFUL CARELESS USEFUL CAREFUL HOPEFUL GLARE COMPARE START BAREFOOT CAREFULLY SHARE STARLIGHT / ARE FUL CARE STAR
middling-7: HEAR CLEAR BEAUTIFUL CLEANER EARRING PEARL MEANING DEAR DISAPPEAR BEARD CLEAN BEACH MEAN BEAK BEAN NEARLY BEAST LEAN CLEARLY BEAM / CL BEA EAN EAR
middling-8: LOBSTER MYSTERY NORTHERN GREAT AGREEMENT WESTERN BLISTER LANTERN YESTERDAY DEGREE AFTERNOON GREEDY NEAT GREEN PATTERN GREENHOUSE UNDERNEATH FASTER GREETING SWEATER / EAT ERN GREE STER
middling-9: NEST JUMPING CAMPING ILLNESS FITNESS SPINNING SKIPPING SADNESS SWEETNESS HOPPING BEGINNING WINNING DARKNESS GOODNESS DROPPING BRIGHTNESS CLAPPING HAPPINESS KINDNESS BUSINESS / IN NESS PING PPING INNING
middling-10: DINNER EVERYTHING WAKING DUMPLING EXCITING STANDING LAND WEDDING LANDING READING PUDDING SOMETHING THING EXPLANATION SENDING ANYTHING BUILDING SPENDING ENDING BENDING / ING LAN DING THING ENDING
middling-11: STANDING STAND SANDAL BLUNDER THUNDER SPENDING UNDERSTAND STAMP UNDERLINE STABLE LANDING BANDAGE BENDING PANDA WANDER STANDARD STAIN DOWNSTAIRS STALK CALENDAR / ND STA ANDA NDING UNDER
middling-12: STOPPING NARROW STONE STOOD BORROW HISTORY STORMY STORY IGNORE SNORE EXPLORE TOMORROW STORE MORE CROWD STORM SORROW MORNING SCORE SEASHORE / OR ORE ROW STO STOR
middling-13: BLISTER UPRIGHT FOOTSTEP MASTER CHAPTER LIGHTER FRIGHT RIGHT TOOTHPASTE FASTER BRIGHTER POSTER BRIGHTEN TIGHTEN BRIGHTNESS PLASTER FASTEST HAMSTER FASTEN EIGHTEEN / STE IGHT STER FASTE RIGHT
middling-14: LIGHTHOUSE ROUGH WITHOUT TOUGH THROUGH CAUGHT THOUGH LAUGHTER DAUGHTER ENOUGH BROUGHT THOUGHTFUL BOUGHT THOUSAND TAUGHT COUGH OUTDOORS ALTHOUGH THOUGHT DOUGH / GH OUGH THOU AUGHT THOUGH
middling-15: TRAVEL TRACE SENDING NERVOUS TRADE PROTECTION LEADING TRAINER RUNNER SPENDING ATTRACTION CORNER FICTION STRAIGHT GENEROUS REFLECTION ENTRANCE TRAY ACTION DINNER / DIN NER TRA CTION ENDING
middling-16: WHILE LETTUCE BOTTLE BLISTER BETTER WHITE LITTLE BEETLE NETTLE BRITTLE LETTER SETTLE MISTAKE CATTLE RATTLE KETTLE RUSTLE GENTLE WHISTLE CASTLE / LE TER TLE WHI TTLE
middling-17: WHISTLE LISTEN DISTANCE BLISTER BALANCE AMBULANCE BRISTLE CASTLE GLISTEN GLANCE FOOLISH PANCAKE PUBLISH DENTIST CATTLE ADVANCE POLISH THISTLE SPOTLESS DANCE / IS TLE ANCE LISH LISTE
middling-18: SMOOTH SCOOTER FOOT OLDEST ANOTHER TOOTHPASTE FOOTBALL ROOT FATHER GRANDMOTHER TOLD GOLDEN WHEREVER OLDER BAREFOOT FARTHER FOOTSTEP BROTHER COLDER FOLDER / ER OLD OOT FOOT THER
middling-19: EARTH NORTH CART WORTH NORTHERN DEPART PARTY SMART FARTHER FOURTH CAREFULLY CARTOON BIRTHDAY GRACEFUL PART CAREFUL APART START CARD CARTON / ART CAR RTH EFUL PART
middling-20: HANDFUL LAND SANDAL COMMAND STAND HANDSOME SENDING DEMAND LANDING STANDING THOUSAND HAND EXPAND STANDARD HANDLE SPENDING WANDER ENDING ISLAND SANDY / AND ING HAND STAND ENDING
middling-21: TANGLE REMEMBER RECTANGLE LIME DANGLE CLIMATE GLIMMER TIME SOMETIMES NUMBER BEDTIME TRIANGLE TIMBER ANIMAL ANGLE DAYTIME CUCUMBER MEMBER IMAGINE CLIMBER / ME IMA MBER TIME ANGLE
middling-22: COLLECTION SWALLOW SMALLEST WALKING WALLPAPER REFLECT VALLEY WALLET COLLECT TALLER WALK REFLECTION ELECTRICITY SELECT EXCELLENT SMALLER TALLEST ELECTION WALL ELECTRIC / WAL ALLE LECT LECTION ELECTRIC
middling-23: BLACKBERRY BLACK JUST PARDON CRUST ORCHARD BLAST BLAME CUSTARD ADJUST BLADE BLACKBIRD BLACKBOARD BLANKET BOAT BLANK ABOARD RUST DUST CARDBOARD / ARD BLA UST BLACK BOARD
middling-24: GROWN NARROW SPARROW BROWN BURROW PLAYGROUND APARTMENT CARROT GROW GROUND PLASTIC UNDERGROUND PARDON BACKGROUND ARROW PARTNER CROWD SPARK CROW PARROT / AR RO PAR ROW GROUND
middling-25: CREEP BREAKFAST CREATURE BREAD WEALTH CREATION HEALTH DAYDREAM SCREAM CREAM LEADING DREAM TREAT BREATH READY CREAK ALREADY STREAM ALTHOUGH SCREEN / RE REA ALTH REAM REAT
middling-26: ELASTIC ABOARD BLACKBOARD CLASSROOM PLASTIC BOAST PLASTER ROOSTER SPLASH TOAST KEYBOARD BLAST YESTERDAY TOASTER MONSTER CARDBOARD LAST ROAST HAMSTER COAST / LAS OAST STER BOARD LASTIC
middling-27: GOAT SWARM HARDEN CHART WARMER CHARM FARMER CARDBOARD BOARD SHARK HARMLESS BOAT ORCHARD SAILBOAT SHARE SHARP HARD HARVEST KEYBOARD FARM / AR HAR OAT ARMER BOARD
middling-28: REWARD HEART WARM SWARM BACKWARD SEARCH CUPBOARD BLACKBOARD YEAR BEWARE CARDBOARD ABOARD AWKWARD SKATEBOARD WARMER FORWARD HEARD PEARL KEYBOARD AWARE / AR EAR WAR WARD BOARD
middling-29: SCRATCH BATCH CATCH SWITCH STITCH LATCH PATIENT WATCH MATCH DITCH PITCHER PATTERN TEACHER CHERRY KITCHEN PATIENCE CHEST HATCH PATCH CHEERFUL / CH ER ATCH ITCH PATIEN
middling-30: SHORE EVER CLEVER EXPLORE BANDAGE FOREVER EVERY STORE EVERYTHING NEVER FOREHEAD WHATEVER FOREST FEVER HOWEVER WHENEVER BANNER BANK BEFORE WHEREVER / ER BAN ORE EVER FORE
middling-31: STEADY GRACEFUL BEACH GRATEFUL STEAM USEFUL TEASPOON EACH TEACHING TEACH PEACEFUL TEASE EVERYTHING CAREFULLY TEACHER NOTHING TEAM THING WASHING REACHING / EAC TEA EACH EFUL HING
middling-32: DECORATION DONATION FINAL EDUCATION NATION IMAGINATION CONVERSATION EXPLANATION STATION POPULATION NATIONAL INFORMATION OPERATION CREATION FINALLY TEMPERATURE AVERAGE SIGNAL GENERAL SEVERAL / AL ER ATION FINAL NATION
middling-33: AGREE CREATURE SCREECH SCREEN STRETCH TREE BREATH GREENHOUSE CREATE TREASURE SCREAM GREAT TREMBLE CREATION PROGRESS CREAM STREAM STREET TREAT DEGREE / RE TRE GREE REAT SCRE
middling-34: DISCOVER OVER SHOWER ELEVEN HEALTH HOWEVER CLEVER NEVER RECOVER EVERYTHING OVERHEAD PROVE HEAVY HEAD POWER EVER LOWEST HEARD HEATER OVERFLOW / ER OW HEA EVER OVER
middling-35: QUESTION EXPLANATION ATTRACTION TELEVISION STATION INVISIBLE VISION SUBTRACTION ATTENTION DIRECTOR INVENTOR STORMY VISITOR MOTOR ELEVATOR DONATION DECISION VISIBLE STORM DIVISION / LE ON TOR TION VISI TRACTION
middling-36: SPLENDID BUILDING SENDING BLEND UNDERLINE CALENDAR UNDERWATER UNDERSTAND BENDING BLUNDER SILENT STANDING LANDING BEND ENDING SILENCE SPENDING BLENDER EXCELLENT PLENTY / LEN DING LEND STAN UNDER ENDING
middling-37: SMALLEST SMALL STALL TALLEST VALLEY TOOTHBRUSH HOUSE FOOTPRINT SCOOTER GREENHOUSE FOOTSTEP TALLER FOOTBALL BAREFOOT FOOT SMOOTH LIGHTHOUSE TOOTH HOUSEHOLD BOOT / ST ALL OOT ALLE FOOT HOUSE
middling-38: POLITE QUALITY CATTLE ELECTRICITY NETTLE RATTLE BRITTLE QUARTER BOTTLE SETTLE LITTLE KETTLE SQUARE ABILITY SPOTLESS GLITTER QUACK CITY LITTER QUANTITY / ITY LIT QUA TER TLE TTLE
middling-39: WHEREVER FEVER OVERHEAD DISCOVER DIFFERENCE COVER PREVENT SILVER DISCOUNT OVER SCOOTER EVERYTHING OVERCOAT NEVER SCORE MICROSCOPE OVERFLOW DIFFERENT INTEREST SCOUT / ER SCO VER EVER OVER DIFFEREN
middling-40: CRUSH ALWAYS RAIN DOORWAY MOTHER RAILWAY HIGHWAY RAINCOAT TOOTH TOOTHPASTE SPRAIN RAINDROP SMOOTH STRAIGHT DRAIN ANYWAY TOOTHBRUSH BRUSH AWAY HALLWAY / OTH RAI WAY RAIN RUSH TOOTH
middling-41: POLLUTION WHEAT UNDERNEATH HEATER HEAT GLITTER BITTER FEATURE CREATURE FLUTTER BREATH SCOOTER SOLUTION LITTER CREATE CLUTTER REPEAT TREAT GREAT CREATION / EAT ION LUT TER REAT ITTER
middling-42: STRANGER MOTHER GRANDFATHER STRANGE BRANCH ENTRANCE GRANDMOTHER RACE GRAVEL PANCAKE RANCH BRACELET ORANGE WHETHER OTHER DISTANCE GRACEFUL CHANCE GRACE LEATHER / RA ANC RACE THER GRAND RANGE
middling-43: TANGLE STRUGGLE JUNGLE WRAPPING EAGLE PINCH CAMPING JUGGLE JINGLE WIGGLE PROTECTION SKIPPING TRIANGLE SNUGGLE ANGLE GIGGLE FRACTION CORRECTION SINGLE CLAPPING / GLE PIN NGLE CTION PPING UGGLE
middling-44: EARRING BENDING ELASTIC TICKLE STICK STICKY KING BUCKLE STICKER TRICKLE DUCKLING PICKLE PRICKLE PLASTIC FRECKLE FANTASTIC THING TICKET TACKLE DUMPLING / ING TIC CKLE ASTIC ICKLE STICK
middling-45: BOTTLE CLUTTER NETTLE BUTTERCUP SETTLE LETTUCE KETTLE GUTTER FLUTTER BOTTOM OTTER CHATTER MUTTER BUTTERFLY BITTER COTTON BETTER FORGOTTEN LETTER BUTTER / LE TT OTT TTER ETTLE UTTER
middling-46: BATTER MUTTER BUTTERFLY BITTER WRITTEN MITTEN HALLWAY BUTTERCUP SHALLOW SCATTER ATTEND LITTER BRITTLE FLUTTER GLITTER HALL LETTER LITTLE KITTEN WRITING / TTE HALL TTER ITTEN ITTLE UTTER
middling-47: RATTLE ELASTIC MATTER BATTER TICKET NETTLE PLASTIC STICKER STICK SETTLE FANTASTIC MORNING BRITTLE TURNIP KETTLE FURNITURE ATTIC CATTLE PATTERN STICKY / RNI TIC TTLE ASTIC ATTER STICK
middling-48: DECIDE VISION ACTIVITY CELEBRATE ELECTION DIVISION PRECIOUS SELECT CARELESS TELESCOPE QUANTITY DECISION SPECIAL TELEPHONE ELEVEN PITY GRAVITY ELECTRICITY TELEVISION CITY / ECI ELE ION ITY ELECT VISION
middling-49: STRING CUPBOARD LUCKY TRIANGLE TRICK HARD TRICKLE BACKYARD TRICKY PICKLE BACKWARD PRICKLE STICK ELECTRIC ELECTRICITY SKATEBOARD STANDARD CRICKET AWKWARD STICKY / CK LE ARD ICK TRI ELECTRIC
middling-50: SUGGEST WATERMELON CHANGE LONGER SINGER RANGE LOWEST ORANGE ARRANGE DANGER BIGGEST FESTIVAL STRONGER WESTERN LONGEST DANGEROUS BELONG ALONE STRONGEST YOUNGEST / ER EST LON ANGE GEST STRONG
middling-51: CREATE LATER DECORATION POPCORN CORNER PROJECT CRACKLE CRACK UNICORN ELECTRIC CRATE CORRECTION CORRECT CORN ACORN CRADLE CRACKER SELECT DECORATE CRATER / CR ATE COR ECT CORN CRACK
middling-52: FOREVER FOLDER WHETHER WHEEL FOLD FEVER SEVENTEEN WHEREVER WHEAT THIRTEEN INVENT NEVER PREVENT REVEAL WHENEVER INVENTOR SEVERAL SCREEN UNFOLD OVERCOAT / VE EEN WHE EVER FOLD VENT
middling-53: CHAMPION SWIMMER DRIPPING SUMMER SHIMMER MERRY SWING HAMMER DRUMMING SLEEPING HAMSTER DRUMMER EXCITING HUMMING FARMER GLIMMER WARMER SWIMMING SWITCH SHAME / HAM ING MER SWI MMER MMING
middling-54: ROUND SCRIBBLE PLAYGROUND LEND BLUNDER SURROUND BLEND THUNDER ATTEND BUMBLEBEE AROUND UNDERGROUND BLENDER SLENDER UNDERWATER GROUND REINDEER MEND PORTABLE UNDER / ER ND BLE END ROUND UNDER
middling-55: CHEERFUL STEEP CHEESE WHEELBARROW SHEET SLEEP ARROW TRUTHFUL SPARROW THOUGHTFUL FEELING DEEP PEEL HEEL POWERFUL KNEEL NARROW SHEEP WHEEL CHEER / EE EEL EEP FUL CHEE ARROW
middling-56: TRIANGLE BREEZE SQUEEZE GREEDY SQUEAK AGREE SINGLE GREETING SNEEZE TANGLE SQUARE RECTANGLE DANGLE STRUGGLE GREEN FREEZE SNUGGLE JUNGLE ANGLE JINGLE / SQU EEZE GREE NGLE ANGLE UGGLE
middling-57: WHETHER DECORATION DASH RATHER PIRATE GRATEFUL SEPARATE CELEBRATION SPLASH CRACKER FLASH CRADLE OPERATION NORTHERN SEASHORE DECORATE CRATE WASHING CRATER CRASH / RA ASH DECO RATE THER RATION
middling-58: SHIVER SPARE BACKPACK PARKING SPACESHIP PARK WASHING SPADE SHIRT BARK SPARROW SPARK SPACE MARKET BOOKMARK SPARKLE REMARK MARKER PACK UNPACK / ACK ARK SHI SPA MARK PARK
middling-59: TEETH TENDER ENDING LANDING BLEND FEET BENDING GREEN NEED SEED GREET GREEDY PRETEND SEAWEED SPEED SPENDING INDEED SENDING MEETING DEGREE / EE EED END ING GREE ENDING
middling-60: UNLOCK USELESS PLUCK ELASTIC STICK STICKY LUCK FANTASTIC STICKER BACKYARD UNLUCKY ENDLESS TICKLE UNLESS SUNLIGHT SPOTLESS TRICKY PLASTIC TICKET LUCKY / CK UN LESS LUCK TICK ASTIC
middling-61: REACH EACH WASHING STAND SPENDING THING TEACH PEACH HAPPINESS ENDING UNDERSTAND SENDING BENDING APPOINT STANDING TEACHING DISTANCE REACHING STANDARD WRAPPER / APP ING EACH STAN STAND ENDING
middling-62: SIGNATURE PICTURE CREAK TEXTURE NATURE CAPTURE MIXTURE SCREEN MEASURE FURNITURE PLEASURE ADVENTURE FUTURE TREASURE SCREECH TEMPERATURE CREATURE SCREAM CREATE FEATURE / RE CREA TURE ATURE SCREE EASURE
middling-63: WINTER PAINTING BESIDE PRINTER SEASIDE INTEREST SIDE POINTER SHELTER FAINT LANTERN PAINTER INSIDE SPLINTER SHEET SEVENTEEN HILLSIDE SHEEP COUNTER PAINT / IN SHE TER AINT SIDE INTER
middling-64: WEED SPEED AGREE SEED SWEATER INDEED UNDERNEATH SEAWEED GREETING CREATION GREEDY DEGREE REPEAT REINDEER FEED NEED NEEDLE GREEN GREAT REMINDER / ER RE EAT EED IND GREE
middling-65: BREAKFAST SOMEONE MASTER FASHION TELEPHONE FAST STUMP FASTEN FASTEST JUMPING PLASTER TOASTER CONE HONEST FASTER LONELY TRUMPET HONEY PHONE ALONE / ST ONE UMP FAST HONE ASTER
middling-66: SLOWLY FOLLOW GRACEFUL FLOW SHOWER CAREFUL SUNFLOWER LOWER FLOWER SCARE SPOONFUL BELOW CARE SCARECROW GLOW PILLOW POWERFUL OVERFLOW SHALLOW CAREFULLY / ER OW FUL LOW CARE FLOW
middling-67: MOTOR SUBTRACTION DIRECTOR CONDUCTOR TRACK ACTOR EFFECT STORY CONNECTION DOCTOR DIRECTION VISITOR FACTORY REFLECTION PROTECTION TRACE ATTRACTION CALCULATOR INSECT TRACTOR / EC TOR CTOR TION TRAC DIREC
middling-68: RAILWAY GRAIN DRENCH TRAINER TRAIN BRANCH MUNCH CRUNCH SINCE RAINCOAT RANCH OUNCE LUNCH INCH PRINCESS BENCH PRINCE PINCH BUNCH DRAIN / RA NCE NCH RAIN UNCH PRINCE
middling-69: BOULDER RIDER SHOULD STANDARD UNDERGROUND WANDER STAND FOLDER UNDERLINE WOULD TOLD UNDERSTAND REMINDER COLD SHOULDER STANDING OLDER OLDEST LOUDER SPIDER / ER DER OLD NDER OULD STAND
middling-70: INTEREST ZIPPER HUNTER APPOINT SPLINTER PRINTER JOINT ENTERTAIN MYSTERY SLIPPER LOBSTER UNDERWATER FOOTPRINT POINTER CATERPILLAR FAINT PRINTING PAINTER WINTER GLITTER / ER INT TER INTER IPPER PRINT
middling-71: TRAVEL DITCH SOCKET TRACE TICKET PACKET CRACK TRACK BUCKET PALACE LACE STICK ADDITION CRACKER CRACKLE FIREPLACE CONDITION FACE BRACKET TRADITION / CK TRA CKET LACE CRACK DITION
middling-72: IMPOSSIBLE PORTABLE TRANSPORT BUBBLE AIRPORT GOBBLE SCRIBBLE DRIBBLE SPORT POSSIBLE IMPORTANT NIBBLE FABLE REPORT HORRIBLE COMFORTABLE PEBBLE PORRIDGE SUPPORT VISIBLE / OR RI BLE BBLE PORT POSSIBLE
middling-73: SAIL NAIL ENTERTAIN RAINDROP CONTAINER TRAIL RAINCOAT GRAIN SAILING FOUNTAIN SAILOR MOUNTAIN RAINBOW STAIN REMAIN MAILBOX DRAIN CHAIN RAIN CONTAIN / AIL AIN RAIN TAIN CONTAIN OUNTAIN
middling-74: HEATER BEAT EXPLANATION WEATHER INVITATION DECORATION FEATHER CREATION CREATURE READY UNDERNEATH WHEAT GREAT BREATH NATION REACH HEAT ALREADY NEAT EDUCATION / ER RE EAT EATH ATION READY
middling-75: SKIPPING CLAPPING BAREFOOT SENDING HAPPINESS WRAPPING BAKING PARROT WAKING SHAKING WHEELBARROW BARKING NARROW DROPPING BARK MAKING ARRANGE BARGAIN TAKING ARROW / ARR BAR ING AKING ARROW PPING
middling-76: SWING MEANING HUMMING JUMPING NINE READING DRIPPING BEGINNING WINNING BUILDING LIGHTNING REACHING NINETY WRAPPING WEDDING BENDING SLEEPING RUNNING MEAN MEADOW / IN ING MEA DING NING PING
middling-77: PROTECTION STRONGER SONG LONG WRONG BADGER ALONG OPERATION QUESTION STRONGEST BELONG LONGER SINGER PATTERN GINGER ATTENTION DANGEROUS CHATTER BATTERY STRANGER / ER ONG STR ATTE LONG NGER TION
middling-78: STAIR FOUNTAIN STAY DETAIL DISTANCE UPSTAIRS TAIL ENTERTAIN UNDERSTAND FIRST CONTAIN CAPTAIN STAIN DOWNSTAIRS CONTAINER CURTAIN THIRST MOUNTAIN THIRSTY MUSTARD / IRS STA TAI TAIN THIRST CONTAIN OUNTAIN
middling-79: HEALTHY CHANCE THOUGHT HEALTH THORN THOSE CLOSE THOUSAND LIGHTHOUSE CHANNEL THANKFUL THOUGHTFUL POWERFUL THOUGH WEALTH ROSE ALTHOUGH SPOONFUL HANDFUL CHOSE / TH FUL HAN OSE THOU EALTH THOUGH
middling-80: BROWN HORRIBLE BORROW CROWD GROWN DIRECTOR PORRIDGE SORRY DIRECTION WORRY SPRINKLE FRECKLE PRECIOUS DIRECT SORROW RECTANGLE TRICKLE CORRECTION CORRECT PRICKLE / OR RI KLE REC ROW RECT DIRECT
middling-81: WAKING ASLEEP SLEEP MAKING HUMMING SLEEPING MIND SHAKING REMINDER MINE SPEND REMIND SPENT TAKING BAKING SLEEPY SWIMMING SPENDING WORKING DRUMMING / ING MIN SPEN AKING MMING SLEEP REMIND
middling-82: CONTAINER AGAINST CONTENT PAINTER TRAIN FAINT CHAIN HUNTER TRAINER RAIN COMPLAIN PLAIN POINTER RAINCOAT REMAIN CERTAIN GRAIN EXPLAIN PRINTER CONTEST / CO ER NT AIN RAIN INTER PLAIN
middling-83: BRIDE LIGHTER SUNLIGHT BRIGHTNESS BRITTLE BRING LIGHTHOUSE BRIGHTER EIGHTEEN BRIDGE KITTEN STARLIGHT WRITTEN DAYLIGHT TIGHTEN LISTEN BRIGHTEN BRISTLE FASTEN TONIGHT / EN ST BRI IGHT ITTEN LIGHT BRIGHT
middling-84: SURROUND TROUBLE TAUGHT TROUT COUGH GENEROUS THOUGH BRIGHT BRIGHTNESS LAUGHTER BROUGHT BACKGROUND GROUND ROUND PLAYGROUND PROUD UNDERGROUND DAUGHTER THOUGHTFUL AROUND / GHT ROU OUGH AUGHT ROUND BRIGHT GROUND
middling-85: DIRECTOR PRICKLE OBVIOUS BUCKLE TRICKY TICKLE CHUCKLE CRACKLE VARIOUS ANKLE ELECTRICITY TACKLE PRECIOUS KNUCKLE FRECKLE DELICIOUS PICKLE ELECTRIC DIRECT TRICKLE / KLE REC CKLE IOUS TRIC DIRECT ELECTRIC
middling-86: MAKING TEACHING MACHINE TAKING DRILL GRILL HILL BARKING WALKING BAKING POINTING SHAKING WAKING REACHING WORKING CHICKEN ENDING PARKING CHICK CHILLY / CH ILL ING KING AKING CHICK EACHING
middling-87: MELLOW YELLOW SNOWMAN SPILL CATERPILLAR WALL SNOWBALL WALLPAPER PILLOW ALLOW SNOW ALARM SWALLOW BALL BASEBALL WALLET GALLOP BALLOON FOOTBALL SNOWFLAKE / OW ALL BALL PILL SNOW WALL ELLOW
middling-88: POPULATION ELECTION TRADITION ELECTRIC COMPETITION IMAGINATION CONVERSATION OCCASION REFLECTION COLLECT ADDITION QUESTION MENTION RELATION SELECT COLLECTION REFLECT CONDITION MILLION POSITION / CO ION LECT TION ATION DITION REFLECT
middling-89: REFLECTION RECTANGLE DECK CONTEST NECKLACE FRECKLE SPECK CHECK PROJECT CONTENT NECK PROTECTION CONNECT REFLECT ATTRACTION ACTIVITY CONNECTION CONVERSATION SUBTRACTION ACTION / AC EC CON ECK TION REFLEC TRACTION
middling-90: CURTAIN RAINDROP CERTAIN RAIN DRAIN STRAIGHT TRAIL PLAYGROUND FOUNTAIN CELEBRATE ENTERTAIN CONTAINER TRAINER PLAIN OUNCE CELEBRATION BOUND BRAKE BRAIN TRAIN / ER RA AIN OUN RAIN TAIN CELEBRAT
middling-91: WRITING ENTER EXCITEMENT PAINTING ANOTHER POINTING PRINTING EXCITING BRAIN COMPLAIN TRAINER BOTHER EXCITE STING BROTHER GRANDMOTHER INVITING OTHER ENTERTAIN SEVENTEEN / ER IN AIN ENT EXCI TING OTHER
middling-92: CHANGE STREAM STRAWBERRY RASPBERRY SINGER STRUGGLE DANGER STRING FALLING LONGER PUDDING ORANGE BERRY STRANGE STRONGER CARRY BLUEBERRY MERRY SING TRIANGLE / NG ING RRY STR ANGE NGER BERRY
middling-93: DANGEROUS SNUGGLE DANGER JUGGLE STRUGGLE STRANGER BADGER LONG FINGER STRONG GIGGLE WIGGLE PLANNING INSTRUCTION BELONG STRING LONGER RANGER LONGEST MEANING / ER NG ING STR GGLE LONG ANGER
middling-94: MAGAZINE UNDERWATER ROUND NINETEEN CONDITION CONTAINER UNDERLINE UNDER CONTAIN BLUNDER MOUND UNDERNEATH CONNECTION UNDERGROUND SLENDER AROUND SOUND CONVERSATION CONE UNDERSTAND / ER ND CON INE OUND TION UNDER CONTAIN
middling-95: COLLECT BRACKET BRAIN SELECT CHOCOLATE COLLECTION REFLECT SHOULDER REFLECTION BRACELET ELECTION ELECTRIC GOLDEN OLDER ELECTRICITY BRAND CELEBRATION COLDER COLD BOULDER / BRA COL ION CELE LDER LECT REFLECT ELECTRIC
middling-96: EXCITING AMUSEMENT TEMPERATURE EXCITE STATION PAVEMENT EXCELLENT MOVEMENT BASEMENT APARTMENT STATE INVITATION TEMPLE GENTLY MOMENT AGREEMENT EXCITEMENT NATIONAL INSTRUMENT STATEMENT / AT ST ENT MENT TEMP ATION EMENT EXCIT
middling-97: INSTRUCTION TRUCK STRANGE STREAM TROUBLE TROUSERS TRIANGLE STRONG STRUGGLE STRAIGHT STREET STRING TROUT STRAWBERRY RANGE STRONGER STRONGEST JUGGLE INSTRUMENT RECTANGLE / LE TR ANG STR TROU UGGLE INSTRU STRONG
middling-98: COUNTRY FOUND STANDING ACCOUNT FOUNTAIN COUNTER COUNT DISCOUNT UNDERSTAND HUNTER FAMOUS SOUND MOUSE THUNDER MOUND AMOUNT MOUNTAIN AROUND POUND HOUND / ER UN MOUS OUND OUNT COUNT STAND OUNTAIN
middling-99: WONDERFUL THUNDER MINE UNDERNEATH SUMMER GROUND REMIND PLAYGROUND BLUNDER UNDERWATER HUMMING REMINDER DRUMMING UNDERGROUND DRUMMER UNDERLINE BACKGROUND UNDER SWIMMING TENDER / ER MIN NDER MMING UMMER UNDER GROUND REMIND
middling-100: ENTIRE DENTIST JOINT POINTER DIVISION MENTION INVISIBLE APPOINT TELEVISION VISITOR VISIBLE INVENTION POSSIBLE VISION FLEXIBLE POINTING IMPOSSIBLE POINT PAINTING ATTENTION / IN BLE ENTI VISI POINT ENTION VISION POSSIBLE
hard-1: AROUND TOMORROW PARROT WALK NARROW SPARROW AGE SORROW BORROW CARROT ARROW MARRY WEAR GROUND SURROUND ARRIVE BACKGROUND HEAT CARRY FEEL / ARR ARRO ORROW ROUND
hard-2: SHUTTER BLISTER MATTER INTEREST GLISTEN CLUTTER FASTER SCATTER FLATTER BATTER FLUTTER LISTEN CHATTER BUTTERCUP SISTER BUTTER MUTTER ROOSTER PATTERN GUTTER / TER ATTER LISTE UTTER
hard-3: INSTRUMENT NATIONAL POPULATION ATTENTION CONVERSATION SUBTRACTION DICTIONARY TRUMPET INSTRUCTION WELL AGAINST FRACTION CONNECTION EMOTION TRUCK DIRECTION ACTION SECTION INSECT FICTION / INS TRU TION CTION
hard-4: THUNDER GROUND UNDERSTAND UNDERNEATH FEET STRONGEST SURROUND BOUND AROUND COUNT HOUND UNDERLINE ROUND UNDER POUND POUNCE BLUNDER YOUNGEST UNDERGROUND FOUND / ST OUN OUND ROUND UNDER
hard-5: LEADING BAND COMMAND SPENDING AHEAD SAND BENDING LANDING STAGE COTTAGE STANDING BANDAGE LAND GRANDMOTHER SANDAL READING ENDING CAGE READY SENDING / AGE AND EAD ING ENDING
hard-6: BRACKET LOCATE LOCATION PACK UNLOCK LOCKER CLOCK JACKET HOCKEY ROCKET LOCK LOCKET BLOCK KNOCK SPACESHIP FLOCK FEET PACKET POCKET TRACK / ET ACK OCK LOCK LOCAT
hard-7: GREETING PRINTER CONDITION PRINTING COMPETITION WRITING INVITING POSITION EXCITING TRADITION HUNTER PAINTING ADDITION POINT STING MEETING POINTING BUTTER POINTER SPLINTER / IN TER POIN TING ITION
hard-8: PRIDE SMUDGE CANDLE RIDGE RIDDLE OUTSIDE MUDDLE PORRIDGE GLIDE FRIGHT FRIENDLY DOODLE PUDDLE FRIENDSHIP BADGE JUDGE FRIEND RIDE FRIDGE RIDER / RI DGE DLE IDE FRIEND
hard-9: SEVENTY OVEN PREVENT EVENING SEVEN EVENT EVERY SEVENTEEN HOWEVER SEVERAL EVERYTHING EVER INVENTION ELEVEN INVENT WHATEVER INVENTOR ADVENTURE EVERYONE CLEVER / VEN EVEN EVER EVENT INVENT
hard-10: BIGGEST THOUGHTFUL THOUSAND AWAY THORN SUGGEST SHOULD THOUGH STRONG ALTHOUGH STRONGER STRONGEST LONGEST AGE THOUGHT WITHOUT SHOULDER SENT THOSE SELL / THO GEST STRON SHOULD THOUGH
hard-11: HOLD ANNOUNCE UNDERWATER FOUND GOLD ABOUT BOULDER AMOUNT BOUNCE SHOULDER OLDER OUNCE COULD SHOULD COLDER POUNCE FOLD FOLDER TOUGH WOULD / ER OU OLD OULD OUNCE
hard-12: TRICK COMIC WORKER CHICKEN PRICKLE SOCKET MICE POCKET FLICKER CRICKET JACKET BAKERY CRACKER TRICKY ROCKET BRACKET BRICK TICKET LOCKET STICKER / IC KER CKET RICK OCKET
hard-13: HIGHWAY LIGHTER TAUGHT EIGHTY MIGHTY HEIGHT ENTERTAIN TIGHTEN LIGHTNING KNIGHT EIGHT EIGHTEEN TIGHT BRIGHTEN GUTTER WESTERN SEND MOONLIGHT BRIGHTER LIGHTHOUSE / EN IGH TER IGHT EIGHT
hard-14: STICK ROAST FLASH LIGHTER ELASTIC SPLASH PLASTER LEAST PAST NOTICE BREAKFAST LAST PLASTIC YEAST BLAST CASTLE MASTER FANTASTIC CLASSROOM FASTEN / AS AST LAS TER TIC
hard-15: CRICKET QUICK JUICE PRICKLE SING TRICKY LEARN PICKLE ANGLE FLICKER TRICK TICKLE TRICKLE TRIANGLE BRICK SINGLE CHICKEN QUICKLY TANGLE SINGER / LE ICK RICK SING ANGLE
hard-16: DIRECT CONVERSATION LOCATION COLLECTION CONDUCTOR CHAMPION DONATION PROTECTION CONNECT VISION DUCKLING CORRECTION ELECTRIC CONDITION EDUCATION NATION OPERATION POPULATION STATION DUCK / CON DUC ECT ION ATION
hard-17: THUMP TOOTHBRUSH SOUTH TOOTH FASTEST MASTER FASTEN OTHER PLASTER HAIRCUT TOOTHPASTE HAIR CHAIR TOOL FASTER STOOL ARMCHAIR GRANDMOTHER STOOD SMOOTH / TH TOO ASTE HAIR OTHER
hard-18: NUMBER CAMPFIRE RASPBERRY SHIMMER FARMER TIMBER MERRY SORRY CAMPING CAMP REMEMBER BLACKBERRY CARRY SAME MEMBER MARRY FRAME CUCUMBER BLUEBERRY BERRY / ME RRY CAMP MBER BERRY
hard-19: TRACK STICKY CRACK PLASTIC AGE SOCKET FIVE CRACKLE MAIL SEED FANTASTIC NOTICE BRACKET LOCKET POCKET ELASTIC ATTIC STICKER STICK ICE / TIC RACK ASTIC OCKET STICK
hard-20: LAST STICK FLICKER BLAST TICKET BRACKET BOOKMARK BASKETBALL MARBLE PLASTIC MARKER JACKET PLASTER LOCKET STICKER CRICKET CHICKEN ELASTIC BUCKET MARKET / IC KE MAR CKET LAST
hard-21: SOUTHERN GATHER RATHER FOREVER WHEREVER WEATHER PITCHER NORTHERN TEACHER PREVENT BOTHER EVER CHERRY FARTHER REVEAL GRANDFATHER OTHER FEATHER BEFORE FORM / EVE FOR HER THER ATHER
hard-22: SHARK PREPARE SHADOW SHALLOW APART SEPARATE SHAKING STOCKING PARK REMARK MARK PARKING MARRY COMPARE BARKING SPARKLE BOOKMARK SPARK SHAPE MARKET / AR PAR SHA KING MARK
hard-23: HELPFUL SPEAK TOASTER BREAKFAST PEAK SQUEAK BEAK REPEAT LOBSTER SNEAK DISAPPEAR FAST FASTER APPEAR FASTEN MASTER FASTEST PEACEFUL SISTER PEARL / EAK PEA FAST STER APPEAR
hard-24: ATTEND LITTER SENTENCE KITTEN MITTEN GLISTEN WRITTEN ATTENTION CONTENT TENT TENDER GLITTER ROTTEN BATTERY BRIGHTEN FORGOTTEN TIGHTEN BITTER LISTEN PRETEND / TEN TTEN TTER IGHTEN LISTEN
hard-25: OUTSIDE SPIDER CAPITAL HILLSIDE SILLY SPILL SUITABLE HOSPITAL SIDE SPRING INSIDE GRILL SPRINKLE SPINNING MILLION SPINE WINDMILL SKILL SEASIDE BESIDE / IN SP ILL ITA SIDE
hard-26: WOODEN CHATTER BATTER ENTIRE DENTIST FLATTER HARDEN ATTIC BATTERY ACCIDENT ATTEND STUDENT GOLDEN MATTER SUDDENLY SCATTER INVENTION MENTION ATTENTION GARDEN / ATT DEN ENTI ATTER ENTION
hard-27: FASTEN CLEAN MUST FASTEST MEANING YEAST MEAL BEAM BEAST TOOTHPASTE MEAT MEADOW LEAN MASTER TOASTER FASTER LEAST MEAN BEAVER BEAN / EA ST BEA MEA ASTE
hard-28: SHAKING RING SHOULDER SHOOK WAKING MAKING BOOKCASE LOOKING SHORT SHOUT NOTEBOOK SHOVEL COOKING BOOKSHELF SHOWER CROOKED SHOWN SHOELACE SHOCK SHORE / SH ING OOK SHO AKING
hard-29: FAINT POINTING RAINCOAT PRINTER PAINT RAINBOW PRINT PLAIN APPOINT PRINTING CONTAIN PAINTER MOUNTAIN POINT REMAIN PAINTING FOOTPRINT COMPLAIN EXPLAIN WINTER / IN AIN PAINT PLAIN POINT PRINT
hard-30: MENTION ENTIRE DENTIST HEALTH SPLINTER INTEREST PAINTER DIFFERENT FOREVER PREVENT WHEREVER AGREEMENT TENT REVEAL INVENTION WEALTH SQUEAL TOWER POINTER WINTER / ER EAL ENT REV ENTI INTER
hard-31: DRINKING PRINTER RAIN WAKING SPRING PRINCESS INVITING PROUDLY PRINCE PRIDE DRINK SPRAIN FOOTPRINT PRIVATE PRINT SHRINK WRINKLE PRINTING SPRINKLE STING / IN PR ING RINK PRINT PRINCE
hard-32: BOULDER FOLDER WONDERFUL THUNDER HOLDER TOWER COULD SHOULDER WATERFALL GOLDEN BLENDER UNDER OLDEST ENTER COLDER WANDER UNDERWATER OLDER WATER WOULD / ER NDER OLDE OULD OLDER WATER
hard-33: BREAD THREAD CONDITION LEADING ALREADY UNDERSTAND HEAD READER STAND ENDING STANDARD SPENDING READING STANDING MEADOW SENDING SWING BENDING SPREAD STEADY / ND EAD ING READ STAND ENDING
hard-34: GINGER RANGER RAKE LONGEST ORANGE SINGER STRANGE STRANGER RECTANGLE LONGER ANGLE RAIL EXCHANGE SINGLE TANGLE DANGEROUS CHANGE DUST CRASH DANGER / RA ST NGE NGER NGLE CHANGE
hard-35: MEANING NINETY SPINNING BEGINNER SKUNK SWIMMING RUNNER PLANNING ALREADY WINNER DINNER BEGINNING CONTAINER BANNER TRUNK RUNNING WINNING DRUMMING HUMMING CRUNCH / IN NER RUN NING BEGIN MMING
hard-36: ELECTRICITY PAINTING PAIR REPAIR PRICE EXCITING ELECTRIC PRINTING SPRINKLE EXCITE SENT PAINT GINGER FOOTPRINT PAINTER CITY PRINT EXCITEMENT HUMMING WEDDING / NT ING PAI PRI EXCIT ELECTRIC
hard-37: STRAIGHT STRANGER TRACE TRADE GOODNESS EXCHANGE RANGE DANGEROUS ORANGE FIREWOOD GOOD STRAWBERRY CHANGE RANGER STRANGE WOODEN NOODLE YOUNGEST WOOD ICE / NGE OOD TRA STRA RANGE CHANGE
hard-38: DRIPPING SLIPPER WALLPAPER RIPPLE FLIPPER TOWER SING TALLEST UNLESS FALLING KEEPER NEWSPAPER PAPER HARMLESS SKIPPING FALL ZIPPER HALL LESS TALLER / ER ALL ING IPP LESS PAPER
hard-39: FASTER MOUNTAIN CONNECT TOASTER CONTAINER BIGGEST CONTAIN MASTER CONE FEAST CONTEST FOUNTAIN REST FASTEST FASTEN FANTASTIC CONDUCTOR CONVERSATION TEST LONGEST / AST CON EST TAIN ASTER OUNTAIN
hard-40: WRINKLE PRINT MEETING FEET SHEET EXCITING PRINTER FOOTPRINT BAKING WRITER PRINTING SWEETNESS SPRINKLE BEETLE PAINTING SWEET WRITE TWINKLE GREETING WRITING / IN EET ING WRIT INKLE PRINT
hard-41: STRONGEST DREAM CREAK TRAIN SCREECH STRONGER STRONG CREATE STRAIGHT SCREAM STRANGER CREATURE CREEP STREAM CREAM GLEAM DAYDREAM STRAWBERRY STEAM TRAIL / CRE EAM STR CREA TRAI STRONG
hard-42: RECTANGLE EXPECT ADDITION COMPETITION DIRECTION TRAINER CONDITION TRACTOR TRAIN ATTRACTION FRACTION DIRECT DIRECTOR TRADE ACTION POSITION TRADITION SUBTRACTION STRAIGHT TELEVISION / CT ION TRA CTION ITION DIRECT
hard-43: FOOTSTEP RAIN WEST TOASTER RAINDROP POSTER SPRAIN LOBSTER GRAIN STICKER FASTEST FASTER FAST ROOSTER LOWEST LOWER FASTEN TRAINER EVERY WESTERN / ER ST FAST RAIN STER WEST
hard-44: RIPPLE SKIPPING MAGAZINE DRIPPING PINK HOPPING PINEAPPLE ENGINE ENGINEER MACHINE PINCH LINE SLIPPER NINE VINE TOPPLE MINE APPLE FLIPPER ZIPPER / INE PIN PPLE IPPER PPING ENGINE
hard-45: STICKY LAST SWING BLAST PLASTIC WIND WINNING UNWIND CASTLE ELASTIC WINDMILL WING STICKER FANTASTIC STICK TOOTHPASTE WINDOW TWINKLE PICNIC PLASTER / IC AST WIN LAST WIND STICK
hard-46: BATTERY LOTION ATTENTION TENDER SLENDER MERRY SPLENDID BLEND MATTER ATTEND SCATTER SPEND PATTERN MEND LEND NATIONAL PRETEND ATTRACTION BLENDER NATION / ER ATT END LEND TION ATTER
hard-47: BRIGHTNESS HEIGHT TABLET THOUGHTFUL DELICIOUS PROGRESS DELIGHTFUL EXPRESS WEIGHT ADDRESS HELICOPTER RELIABLE TIGHT TAUGHT SUITABLE TIGHTEN PRESS DELIGHT DRESS WASHABLE / ELI GHT ABLE IGHT RESS GHTFUL
hard-48: YOUNGEST NUDGE LONGEST BIGGEST HEDGEHOG FRIDGE HEDGE PRIDE BADGE THRONE EDGE LONGER RIDDLE STRONGER BRIDGE STRONGEST LEDGE RIDER SUGGEST PORRIDGE / GE ON RID EDGE GEST STRON
hard-49: POTION INTEREST LOTION ENTER PRINTER WINTER SILENCE EMOTION DIFFERENCE INVENT EXPERIMENT ARGUMENT PAINTER SINGER SENTENCE PRINTING ENTERTAIN SCIENCE FENCE WENT / ER IN ENT ENCE INTER OTION
hard-50: GRATEFUL PEACEFUL POWERFUL SCARECROW USEFUL CART HANDLE USELESS HOPEFUL MUSHROOM HANDSOME CAREFUL CAREFULLY TELESCOPE HAND SPOONFUL CARELESS HANDFUL ROOM BATHROOM / CAR FUL EFUL ELES HAND ROOM
hard-51: HOSPITAL PINE HAPPY HAPPINESS FINGER OPEN RING HAPPEN CLAPPING SPILL SPINNING BAKING GINGER MAKING TAKING SPENDING SPINE SPIDER WING SHAPE / HAP ING PEN SPI PINE AKING
hard-52: BROWN BORROW ARRIVE PROTECTION PROTECT RANCH CROW GROWN TOMORROW BRAND WHEELBARROW BURROW SORROW BROTHER ARROW SPARROW HEAR PARROT ARRANGE CROWD / AR RAN ROT ROW ORROW PROTECT
hard-53: AFTER ENTERTAIN LATER BEST CERTAIN LOWER WATERMELON LONGEST PLASTER CURTAIN COUNTER FLOWER GUEST HUNTER WINTER TERRIBLE LOWEST ENTER INTEREST SUNFLOWER / LO EST TER NTER TAIN LOWER
hard-54: BLEND THIMBLE BUBBLE GRUMPY MIND GRUMBLE GLIMMER CRUMBLE CHIME FARMER DRUMMING SWIMMING SWIMMER RUMBLE CHIMNEY CRUMPLE SHIMMER DRUMMER TUMBLE MINE / IM BLE HIM MER MIN RUM
hard-55: WOOD PILLOW MILE CAUGHT SILENCE SMILE LAUGHTER LATE AUDIENCE PATIENCE PILE TAUGHT OUNCE SCIENCE PRANCE WHILE SPILL DIFFERENCE DIFFERENT CATERPILLAR / ILE NCE PILL AUGHT IENCE DIFFERE
hard-56: WESTERN CHEESE CHEST KITCHEN PITCHER DITCH YESTERDAY REACH WEST TEACH TEACHER PITCH PEACH REACHING EACH BEACH SWITCH TEACHING CHECK CHERRY / CH ER EST EACH ITCH EACHING
hard-57: FLOAT DISCOVER FLOWER COVER FLOW SAILBOAT BOARD BOAST COAT SKATEBOARD OVERCOAT FLOCK ABOARD BOAT OVERFLOW OVERHEAD BLACKBOARD BATCH RAINCOAT CARDBOARD / AT BOA FLO COAT OVER BOARD
hard-58: LIGHT CHATTER LIGHTER SPOIL BUTTERCUP SCATTER TAUGHT PLASTER DAUGHTER FLATTER LAUGHTER WATERFALL CLUTTER BRIGHTER FLUTTER BATTERY COIL BOIL WEIGHT SHUTTER / IGH OIL TER AUGH ATTER UTTER
hard-59: WATERFALL POUND UNDERNEATH REPAIR SOUND SURROUND PREPARE LATER SEPARATE UNDERWATER CRATER DEPART SCRATCH BOUND CRATE AROUND TEMPERATURE CELEBRATE HOUND DECORATE / AT ER EPA UND OUND RATE
hard-60: THROAT BROOM GRANDMOTHER THOSE GATHER BROTHER MOTHER EYEBROW MUSHROOM ROOM ANOTHER THRONE BOTHER BROOK PITCHER ROOSTER OTHER BROWN BATHROOM FATHER / RO TH BRO ROOM THER OTHER
hard-61: BIRTH PLAYTIME THIRSTY NORTH THIRST EVERYTHING DAYTIME LIME THIRTEEN SHIRT SKIRT SOMETHING BEDTIME TIME SOUTH SOMETIMES FIRST THIRTY RAIN THING / ME TH IRT IRST TIME THING
hard-62: STICK TICKLE MAPLE WRINKLE PLANK STICKER ACORN UNICORN TANK ANKLE CHUCKLE PICK SPRINKLE TACKLE POPCORN THANK BACKPACK CORN CORNER TWINKLE / CK LE ANK CORN TICK INKLE
hard-63: STONE SKIPPING FLUTTER SHUTTER BUTTERFLY BUTTER STOPPING DROPPING CARTON STOCKING DRIPPING CLAPPING WRAPPING COTTON STRONGEST FLOCK HOPPING POCKET SHOPPING STOOL / ST OCK TON PPING UTTER OPPING
hard-64: MATCH LATCH FURIOUS WITHOUT SERIOUS HOUSE ENORMOUS COUGH LIGHTHOUSE CURIOUS BATCH CAUGHT VARIOUS ROUGH SPOUT CATCH THOUGH SENT SEED THOUGHTFUL / GH OU SE ATCH THOU RIOUS
hard-65: UNDERLINE TENDER BLENDER TRAMPOLINE RING UNDER TELLING LEND OUTLINE INDEED SLENDER SPIDER WINK UNDERGROUND BLUNDER DUMPLING EXCELLENT DUCKLING LINE SAILING / IN DER LEN LINE LING UNDER
hard-66: CREATE FEAST CREAK BREAD DEFEAT TREASURE SEASON PLEASE TEASPOON TURN CREATURE CREAM FEATHER FEATURE TURNIP PICTURE WIRE RETURN CREATION LEAST / RE EAS URE CREA FEAT TURN
hard-67: DANCE DANGLE SANDAL STRONGER DECORATE DANGEROUS STRANGE ARMCHAIR CHANGE ORCHARD DANCER RANGER RANGE ORANGE STRANGER CHAIR DECORATION ARRANGE DAMP DANGER / DA CHA NGE DANCE RANGE DECORAT
hard-68: JINGLE DANGLE CREATURE TRIANGLE CREAM JUNGLE CREATE CONNECTION EXPERIMENT MENTION ANGLE OCCASION NATION LEAN RECTANGLE ARGUMENT ELECTRIC DIRECTION CREATION SCREAM / ECT ION CREA MENT NGLE ANGLE
hard-69: FOUNTAIN ENTER SENTENCE CONTENT POINTER ENTERTAIN CONTAIN CONE BENT CONTAINER MOUNTAIN POINTING PRINTER SEVENTEEN CURTAIN CAPTAIN STAIN POINT CERTAIN CONTEST / ER IN CON ENT TAIN POINT OUNTAIN
hard-70: ELECTION DIRECTOR SELECT DIRECT DIRECTION NATIONAL COLLECT QUESTION ELECTRIC DICTIONARY EDUCATION COLLECTION POTION DONATION REFLECTION REFLECT CORRECTION PERFECT ACTION EXPECT / ECT ION LECT TION DIRECT COLLECT REFLECT
hard-71: FOUND ACCOUNT SHOULDER COUNTER COUGH COURAGE COUNT SHOUT ALTHOUGH SHOULD CONTAIN GREENHOUSE COULD THOUGHTFUL DISCOUNT COUNTRY FOUNTAIN WOULD MOUNTAIN HOUSEHOLD / LD OU COU HOU COUNT NTAIN THOUGH
hard-72: COLLECTION COAT FRACTION NATION ACTION NATIONAL POPULATION IMAGINATION DATE DONATE TELEVISION DONATION CELEBRATION EXPLANATION LOCATION DIVISION FICTION ELECTION ATTRACTION MISSION / AT ELE ION ATION CTION NATION VISION
hard-73: SANDWICH TROUSERS SANDAL BLOUSE WITHOUT HOUSEHOLD TOUGH THOUGHT GREENHOUSE BRIGHTNESS THOUSAND BRIGHTER LIGHTHOUSE THOUGH THOUGHTFUL MOUSE ALTHOUGH KNIGHT HOUSE SHOUT / OU IGHT OUSE SAND THOU HOUSE THOUGH
hard-74: CRUSH TOOTHPASTE CRUMBLE CRUMPLE THISTLE CRUST RUST TOOTHBRUSH BLUSH MUSHROOM SMOOTH RUSTLE CRUNCH TOOTH TRUST CUSHION CASTLE RUSH RUSTY BRUSH / LE ST CRU USH OOTH RUSH RUST
hard-75: NATURAL SERIOUS TURN OTHER FURNITURE FURIOUS TEMPERATURE NORTHERN NATURE TEXTURE FEATHER MOTHER CREATURE CHERRY FEATURE FURTHER FURRY TURNIP SIGNATURE FUTURE / ER FUR TUR IOUS THER TURE ATURE
hard-76: DONATION FRACTION CREATION CONVERSATION CELEBRATION CONDITION NATION POSITION NOON VACATION LOCATION DIRECTION INVITING CONNECTION DIRECTOR CORRECT DECORATION DIRECT SUBTRACTION ACORN / ON COR RECT TION ATION DIRECT RACTION
hard-77: DRIVER DRINKING ARRIVE SINK DRIVE SHOPPING RIVER SENSIBLE DROPPING DRIPPING VISIBLE STOPPING AGE SHIVER DELIVER CLAPPING SKIPPING HOPPING DIVER POSSIBLE / DR IN IVE IVER PPING SIBLE OPPING
hard-78: INFORMATION STRONG STRONGEST STRONGER STATION EXPLANATION STRETCH ORANGE CORRECTION STRAWBERRY STREAM INSTRUCTION STRANGER NATIONAL RANGER STRANGE STRAIGHT DICTIONARY ATTENTION SECTION / ST STR TION ATION CTION RANGE STRONG
hard-79: LIGHTNING PLANNING CHANNEL MORNING SHOPPING WINNING WINNER BANNER MEANING MANNER SPINNING BEGINNING ENDING STOPPING WINTER RUNNING UNWIND ANNOUNCE WRAPPING EXCITING / ER IN ANN ING WIN NING PPING
hard-80: AUDIENCE FRIEND ANNOUNCE DISCOUNT BUNCH SCIENCE PLAYGROUND GROUND FRIENDLY BENCH LUNCHTIME BOUNCE POUNCE OUNCE PATIENCE MUNCH CRUNCH LUNCH BRANCH BOUND / NCH OUN UNCH IENCE OUNCE FRIEND GROUND
hard-81: SPELLING HAPPEN UPPER DISAPPEAR PEPPER SUPPER SWING RIPPLE PENNY PINEAPPLE DRIPPING PEAR OPEN WRAPPER STRING COPPER SPENDING APPEAR PEARL SLIPPER / AP PE ING PEN PEAR PPER RIPP
hard-82: STEAM MASTER TAUGHT LAUGHTER CONTEST FASTEST CAUGHT OYSTER YESTERDAY THOUGHT TOOTHPASTE COUNTER HUNTER DAUGHTER STEER BLISTER TEST LANTERN BROUGHT ENTER / ER STE NTER STER TEST UGHT AUGHT
hard-83: DISPLAY PLAY ROUND ACCOUNT COUNT GROUND PLAYGROUND UNDERGROUND BUNDLE SURROUND DISCOUNT BLUNDER AMOUNT CLAY PLAYER MOUNTAIN PLAYFUL COUNTER FOUNTAIN COUNTRY / ER UND OUNT PLAY COUNT ROUND OUNTAIN
hard-84: LONGER IMAGINATION LONGEST ARRANGE BEGINNING RANGE SINGER GINGER DEER IMAGINE STRANGER LONG FINGER WING REINDEER ORANGE BEGINNER BRING ALONG RANGER / ER IN ING LONG RANGE BEGINN IMAGIN
hard-85: SEVENTY FEATURE DONATION IMAGINATION NATION SIGNATURE SEVEN NATURAL CREATURE GENERAL SEVERAL OPERATION ENTERTAIN SEVENTEEN TEMPERATURE AVERAGE ENTER DONATE SENTENCE NATURE / EN ER ENT SEV ATUR ATION ATURE
hard-86: NEST CONTENT CHAIN UPRIGHT GUEST CONTAINER INTEREST FOUNTAIN FESTIVAL FANTASTIC CONTEST YESTERDAY PRIVATE MOUNTAIN PRINTER PRINT PRINCE CONTAIN HUNTER SMALLEST / ER NT AIN EST PRI CONT OUNTAIN
hard-87: BLAST NECKLACE MEMBER STRAWBERRY RASPBERRY CUCUMBER BLACKBIRD BLAME FIREPLACE BERRY BLACKBERRY BLADE REMEMBER BLUEBERRY REPLACE BLANKET LACE SHOELACE BLACK PALACE / BER BLA LACE BERRY BLACK MEMBER REPLACE
hard-88: ENTER BRIGHTER BOTTLE BRITTLE CRATER BRICK ENTERTAIN BRIGHT BRISTLE SPLINTER EIGHTEEN FRIGHT DELIGHT BRING TIGHTEN WHISTLE BRIGHTEN THISTLE UPRIGHT TAUGHT / EN BRI GHT TER TLE IGHT HISTLE
hard-89: EXPERIMENT BENCH FRIENDLY BEND BLEND ENJOYMENT THUNDER BLENDER ENDLESS AGREEMENT WEEKEND SPLENDID TENDER SLENDER LEND CONTENT STATEMENT UNDER FRIENDSHIP UNDERWATER / EN ER END LEND MENT UNDER FRIEND
hard-90: WRITE WRITER LITTER CARROT LITTLE PARROT BETTER MITTEN BRITTLE PROTECT WRITTEN ROTTEN PARKING GLITTER BATTERY MUTTER SHUTTER PROTECTION KITTEN COMPARE / TE PAR ROT TTER ITTEN ITTLE WRITE PROTECT
hard-91: INVITATION BATTER APPOINT SCATTER ATTIC ATTENTION MATTER QUANTITY INVENT INVENTOR ATTRACTION MENTION INVITING INVENTION CONTENT POINTING POINT FASHION DENTIST PAINTING / NT ATT ENT ING INV ION ATTER POINT
hard-92: FARMYARD MENTION PROTECTION INSTEAD INSECT DIRECTION INSIDE AGAINST CLUTTER YARD ACTION APARTMENT FLUTTER SOLUTION INSTRUMENT BACKYARD COMPANION POLLUTION INSPECT INSTRUCTION / ECT INS ION LUT INST MENT YARD LUTTER
hard-93: DIRECTION BACKPACK EXCITE COLLECTION TRACTOR LACE CITY VACATION FRACTION POLLUTION REFLECTION HOLLOW ACTOR COLLECT ACTION OBJECT EXCITEMENT EXCITING REFLECT ELECTION / AC ECT OLL REFL TION ACTOR EXCIT ECTION
hard-94: DIRECTOR FICTION DIRECT REINDEER STEER SECTION CONNECTION ELECTION CORRECTION DIRECTION CORRECT FACTORY ACTOR TRACTOR RECTANGLE SELECT ELECTRICITY CHEER ATTRACTION ACTIVITY / CT ECT EER ION ACTOR ELECT DIRECT CORRECT
hard-95: POLITE QUITE INVITE INVITATION EXCITING SUITABLE INVISIBLE ADDITION TRADITION WRINKLE WRITTEN INVITING CONDITION HOSPITAL KITE CAPITAL COMPETITION WRITE WRITING WRITER / IT WR INV ITA ITE TION ITING DITION
hard-96: DAUGHTER BRIGHTEN GLISTEN BATTERY SCATTER LIGHTER TENDER ATTIC BRIGHTNESS RATTLE BRIGHTER LAUGHTER BRIGHT EIGHTEEN ATTENTION BATTER MATTER PATTERN TIGHTEN ATTRACTION / EN ER ATT IGHT TION ATTER BRIGHT AUGHTER
hard-97: PLASTER EIGHTEEN TIGHTEN REST LISTEN GLISTEN HAMSTER CONTAIN OYSTER NINETEEN PAST LIGHTER BRIGHTER SEVENTEEN FASTEST FASTER CONTAINER THIRTEEN CONTENT EAST / EN ST CONT STER TEEN IGHTE LISTEN CONTAIN
hard-98: TRICK CHUCKLE FRECKLE TWINKLE BRACKET SPREAD SPRINKLE SPRING CRICKET WRINKLE LEND TACKLE ELECTRIC PRICKLE BRICK SPROUT TRICKY SOCKET TRIANGLE TRICKLE / CK LE RI SPR TRI CKET CKLE INKLE
hard-99: DISPLAY SPLASH LANTERN BENDING PAINTING LANDING POINT WINTER CONTENT JOINT STANDING POINTING PAINTER SINGER PAINT SENDING PRINT SPLENDID SPLINTER POINTER / ER NT ING INT SPL NDING PAINT POINT
hard-100: CLEARLY LEARN LEAF LEATHER ELEVEN VISION LEAVE CIRCLE LEADER ELEVATOR WHEREVER VISITOR VISIBLE TELEVISION DECISION CLEAR INVISIBLE CLEAN CLEANER CLEVER / ER LE ISI LEA CLEA ELEV ISION VISIBLE
