ABILITY ABOARD ABOUT ABOVE ABSENT ACCIDENT ACCOUNT ACORN ACTION ACTIVITY ACTOR ADDITION ADDRESS
ADJUST ADMIRE ADVANCE ADVENTURE ADVICE AFTER AFTERNOON AGAIN AGAINST AGE AGREE AGREEMENT AHEAD
AIRPORT ALARM ALIVE ALLIGATOR ALLOW ALMOST ALONE ALONG ALOUD ALREADY ALTHOUGH ALWAYS AMBULANCE
AMOUNT AMUSEMENT ANGLE ANGRY ANIMAL ANKLE ANNOUNCE ANOTHER ANYONE ANYTHING ANYWAY APART APARTMENT
APPEAR APPLE APPOINT ARGUMENT ARMCHAIR AROUND ARRANGE ARRIVE ARROW ARTIST ASLEEP ATTEND ATTENTION
ATTIC ATTRACTION AUDIENCE AVERAGE AWAKE AWARE AWAY AWKWARD
BACK BACKGROUND BACKPACK BACKWARD BACKYARD BADGE BADGER BAKE BAKER BAKERY BAKING BALANCE BALL
BALLOON BAND BANDAGE BANK BANNER BAREFOOT BARGAIN BARK BARKING BASEBALL BASEMENT BASKETBALL BATCH
BATHROOM BATTER BATTERY BEACH BEAK BEAM BEAN BEAR BEARD BEAST BEAT BEAUTIFUL BEAVER BECAME BEDROOM
BEDTIME BEETLE BEFORE BEGINNER BEGINNING BEHAVE BEHIND BELL BELONG BELOW BENCH BEND BENDING BENT
BERRY BESIDE BEST BETTER BETWEEN BEWARE BIGGEST BIRD BIRTH BIRTHDAY BITE BITTER BLACK BLACKBERRY
BLACKBIRD BLACKBOARD BLADE BLAME BLANK BLANKET BLAST BLEND BLENDER BLINK BLISTER BLIZZARD BLOCK
BLOOM BLOUSE BLOW BLUEBERRY BLUNDER BLUSH BOARD BOAST BOAT BOIL BOLD BONE BOOK BOOKCASE BOOKMARK
BOOKSHELF BOOT BORROW BOTHER BOTTLE BOTTOM BOUGHT BOULDER BOUNCE BOUND BRACELET BRACKET BRAIN BRAKE
BRANCH BRAND BRAVE BREAD BREAKFAST BREATH BREEZE BRICK BRIDE BRIDGE BRIGHT BRIGHTEN BRIGHTER
BRIGHTNESS BRING BRISTLE BRITTLE BROOK BROOM BROTHER BROUGHT BROWN BRUSH BUBBLE BUCKET BUCKLE
BUILDING BUMBLEBEE BUMP BUNCH BUNDLE BUNNY BURN BURROW BURST BUSINESS BUTTER BUTTERCUP BUTTERFLY
BUTTON
CABBAGE CABLE CAGE CAKE CALCULATOR CALENDAR CALL CALLING CAMP CAMPFIRE CAMPING CANDLE CANDY CAPABLE
CAPITAL CAPTAIN CAPTURE CARD CARDBOARD CARE CAREFUL CAREFULLY CARELESS CARRIAGE CARROT CARRY CART
CARTON CARTOON CASTLE CATCH CATERPILLAR CATTLE CAUGHT CAVE CEILING CELEBRATE CELEBRATION CELLAR CENT
CERTAIN CHAIN CHAIR CHALK CHAMPION CHANCE CHANGE CHANNEL CHAPTER CHARM CHART CHATTER CHECK CHEER
CHEERFUL CHEESE CHERRY CHESS CHEST CHICK CHICKEN CHILDHOOD CHILL CHILLY CHIME CHIMNEY CHOCOLATE
CHOICE CHORE CHOSE CHUCKLE CHUNK CIRCLE CIRCUS CITY CLAPPING CLASSROOM CLAY CLEAN CLEANER CLEAR
CLEARLY CLEVER CLICK CLIMATE CLIMBER CLOCK CLOSE CLOUD CLOUDY CLOVER CLOWN CLUTTER COAST COAT COCOON
COIL COLD COLDER COLLECT COLLECTION COMFORTABLE COMIC COMMAND COMPANION COMPARE COMPETITION COMPLAIN
COMPUTER CONDITION CONDUCTOR CONE CONNECT CONNECTION CONTAIN CONTAINER CONTENT CONTEST CONVERSATION
COOK COOKIE COOKING COOL COPPER CORN CORNER CORRECT CORRECTION COST COTTAGE COTTON COUGH COULD COUNT
COUNTER COUNTRY COUPLE COURAGE COVER CRACK CRACKER CRACKLE CRADLE CRASH CRATE CRATER CRAYON CREAK
CREAM CREATE CREATION CREATURE CREEP CRICKET CROCODILE CROOKED CROW CROWD CROWN CRUMBLE CRUMPLE
CRUNCH CRUSH CRUST CUCUMBER CUDDLE CUPBOARD CUPCAKE CURIOUS CURTAIN CUSHION CUSTARD
DAIRY DAMAGE DAMP DANCE DANCER DANGER DANGEROUS DANGLE DARK DARKNESS DASH DATE DAUGHTER DAYDREAM
DAYLIGHT DAYTIME DEAL DEAR DECIDE DECISION DECK DECORATE DECORATION DEEP DEER DEFEAT DEFEND DEGREE
DELICIOUS DELIGHT DELIGHTFUL DELIVER DEMAND DENT DENTIST DEPART DEPEND DETAIL DICE DICTIONARY
DIFFERENCE DIFFERENT DIMPLE DINNER DIRECT DIRECTION DIRECTOR DISAPPEAR DISCOUNT DISCOVER DISH
DISPLAY DISTANCE DITCH DIVER DIVIDE DIVISION DOCTOR DONATE DONATION DONKEY DOODLE DOORBELL DOORWAY
DOUBLE DOUGH DOWN DOWNSTAIRS DRAIN DRANK DREAM DRENCH DRESS DRIBBLE DRILL DRINK DRINKING DRIPPING
DRIVE DRIVER DROPPING DROVE DRUMMER DRUMMING DUCK DUCKLING DUMPLING DUST DUSTY
EACH EAGLE EARLY EARRING EARTH EAST EDGE EDUCATION EFFECT EIGHT EIGHTEEN EIGHTY EITHER ELASTIC ELBOW
ELECTION ELECTRIC ELECTRICITY ELEVATOR ELEVEN EMOTION ENDING ENDLESS ENGINE ENGINEER ENJOYABLE
ENJOYMENT ENORMOUS ENOUGH ENTER ENTERTAIN ENTIRE ENTRANCE ENVELOPE EQUIPMENT EVENING EVENT EVER
EVERY EVERYONE EVERYTHING EXAMPLE EXCELLENT EXCHANGE EXCITE EXCITEMENT EXCITING EXERCISE EXPAND
EXPECT EXPERIMENT EXPLAIN EXPLANATION EXPLORE EXPRESS EYEBROW
FABLE FACE FACTORY FAINT FAIR FAIRY FALL FALLING FAMILY FAMOUS FANTASTIC FAREWELL FARM FARMER
FARMYARD FARTHER FASHION FAST FASTEN FASTER FASTEST FATHER FEARLESS FEAST FEATHER FEATURE FEED FEEL
FEELING FEET FELLOW FENCE FERRY FESTIVAL FETCH FEVER FICTION FIDDLE FIFTEEN FILL FINAL FINALLY FIND
FINE FINGER FINISH FIRE FIREPLACE FIREWOOD FIREWORKS FIRST FISH FITNESS FIVE FLAKE FLAME FLASH
FLATTER FLEXIBLE FLICKER FLIGHT FLIPPER FLOAT FLOCK FLOW FLOWER FLUTTER FOLD FOLDER FOLLOW FOOLISH
FOOT FOOTBALL FOOTPRINT FOOTSTEP FOREHEAD FOREST FOREVER FORGETFUL FORGIVE FORGOTTEN FORM FORWARD
FOUND FOUNTAIN FOURTEEN FOURTH FRACTION FRAME FRECKLE FREE FREEZE FRESH FRIDGE FRIEND FRIENDLY
FRIENDSHIP FRIGHT FROST FROSTY FROWN FUDGE FUNNEL FUNNY FURIOUS FURNITURE FURRY FURTHER FUTURE
GALLOP GAME GARBAGE GARDEN GATE GATHER GAVE GEAR GENERAL GENEROUS GENTLE GENTLY GIGGLE GINGER GIVE
GLANCE GLARE GLEAM GLIDE GLIMMER GLISTEN GLITTER GLOOM GLOVE GLOW GOAT GOBBLE GOLD GOLDEN GOLDFISH
GOOD GOODNESS GORILLA GOWN GRACE GRACEFUL GRADE GRAIN GRAND GRANDFATHER GRANDMOTHER GRATEFUL GRAVEL
GRAVITY GREAT GREEDY GREEN GREENHOUSE GREET GREETING GRILL GRIND GROUND GROW GROWL GROWN GRUMBLE
GRUMPY GUARD GUESS GUEST GUST GUTTER
HAIR HAIRCUT HALL HALLWAY HAMMER HAMSTER HAND HANDFUL HANDLE HANDSOME HAPPEN HAPPINESS HAPPY HARD
HARDEN HARMLESS HARVEST HATCH HEAD HEALTH HEALTHY HEAR HEARD HEART HEAT HEATER HEAVY HEDGE HEDGEHOG
HEEL HEIGHT HELICOPTER HELPFUL HELPLESS HIDE HIGHWAY HILL HILLSIDE HISTORY HIVE HOCKEY HOLD HOLDER
HOLIDAY HOLLOW HOMEWORK HONEST HONEY HOOD HOOK HOPE HOPEFUL HOPELESS HOPPING HORN HORRIBLE HOSPITAL
HOUND HOUSE HOUSEHOLD HOWEVER HOWL HUDDLE HUMBLE HUMMING HUNDRED HUNGRY HUNTER HURRY
ICE IGNORE ILLNESS IMAGINATION IMAGINE IMPORTANT IMPOSSIBLE IMPROVE INCH INDEED INFORMATION INSECT
INSIDE INSPECT INSTEAD INSTRUCTION INSTRUMENT INTEREST INVENT INVENTION INVENTOR INVISIBLE
INVITATION INVITE INVITING ISLAND
JACKET JELLY JELLYFISH JINGLE JOINT JOURNEY JOYFUL JUDGE JUGGLE JUICE JUMBLE JUMP JUMPING JUNGLE
JUST
KEEP KEEPER KENNEL KETTLE KEYBOARD KICK KIND KINDNESS KING KITCHEN KITE KITTEN KNEEL KNIGHT KNOCK
KNOW KNOWN KNUCKLE
LACE LADLE LAKE LAMP LAND LANDING LANGUAGE LANTERN LAST LATCH LATE LATER LAUGHTER LEADER LEADING
LEAF LEAN LEARN LEAST LEATHER LEAVE LEDGE LEMONADE LEND LESS LESSON LETTER LETTUCE LEVEL LIGHT
LIGHTER LIGHTHOUSE LIGHTNING LIME LINE LISTEN LITTER LITTLE LIZARD LOAD LOBSTER LOCATE LOCATION LOCK
LOCKER LOCKET LONELY LONG LONGER LONGEST LOOK LOOKING LOST LOTION LOUD LOUDER LOVELY LOWER LOWEST
LUCK LUCKY LUGGAGE LUMP LUNCH LUNCHTIME
MACHINE MADE MAGAZINE MAGIC MAGICAL MAIL MAILBOX MAKE MAKING MANAGE MANNER MAPLE MARBLE MARK MARKER
MARKET MARRY MASTER MATCH MATTER MEADOW MEAL MEAN MEANING MEASURE MEAT MEDAL MEDICINE MEET MEETING
MELLOW MEMBER MEND MENTION MERRY MESS MESSAGE METAL MICE MICROSCOPE MIDDLE MIDNIGHT MIGHT MIGHTY
MILE MILLION MIND MINE MIRROR MISSION MISTAKE MITTEN MIXTURE MOMENT MONEY MONKEY MONSTER MOON
MOONLIGHT MORE MORNING MOST MOTHER MOTION MOTOR MOUND MOUNTAIN MOUSE MOUTH MOUTHFUL MOVE MOVEMENT
MUDDLE MUMBLE MUNCH MUSHROOM MUSIC MUSICAL MUST MUSTARD MUTTER MYSTERY
NAIL NAME NARROW NATION NATIONAL NATURAL NATURE NEAR NEARLY NEAT NECK NECKLACE NEED NEEDLE NEITHER
NERVOUS NEST NETTLE NETWORK NEVER NEWSPAPER NIBBLE NICE NIGHT NINE NINETEEN NINETY NOISE NOISY
NOODLE NOON NORMAL NORTH NORTHERN NOSE NOTEBOOK NOTHING NOTICE NUDGE NUMBER NURSE
OBJECT OBVIOUS OCCASION OFFICE OLDER OLDEST ONION OPEN OPERATION OPINION ORANGE ORCHARD ORNAMENT
OTHER OTTER OUNCE OUTDOORS OUTLINE OUTSIDE OVEN OVER OVERCOAT OVERFLOW OVERHEAD OYSTER
PACK PACKAGE PACKET PADDLE PAGE PAIL PAINT PAINTER PAINTING PAIR PALACE PANCAKE PANDA PAPER PARADE
PARDON PARENT PARK PARKING PARROT PART PARTNER PARTY PAST PATCH PATIENCE PATIENT PATTERN PAVEMENT
PAYMENT PEACEFUL PEACH PEAK PEAR PEARL PEBBLE PEDAL PEEL PENNY PEOPLE PEPPER PERFECT PERFORM
PERMISSION PETAL PHONE PICK PICKLE PICNIC PICTURE PILE PILLOW PINCH PINE PINEAPPLE PINK PIRATE PITCH
PITCHER PITY PLACE PLAIN PLANK PLANNING PLASTER PLASTIC PLATE PLATFORM PLAY PLAYER PLAYFUL
PLAYGROUND PLAYING PLAYTIME PLEASE PLEASURE PLENTY PLUCK POCKET POINT POINTER POINTING POLICE POLISH
POLITE POLLUTION POODLE POOL POPCORN POPULATION PORRIDGE PORTABLE POSITION POSSIBLE POST POSTAGE
POSTCARD POSTER POTION POUNCE POUND POWDER POWER POWERFUL PRANCE PRECIOUS PREPARE PRESENT PRESS
PRETEND PREVENT PRICE PRICKLE PRIDE PRINCE PRINCESS PRINT PRINTER PRINTING PRIVATE PROGRESS PROJECT
PROMISE PROTECT PROTECTION PROUD PROUDLY PROVE PROVIDE PROWL PUBLIC PUBLISH PUDDING PUDDLE PUMP
PUMPKIN PUPPET PUPPY PURPLE PURSE
QUACK QUALITY QUANTITY QUARTER QUEEN QUESTION QUICK QUICKLY QUIETLY QUITE
RACCOON RACE RADISH RAIL RAILWAY RAIN RAINBOW RAINCOAT RAINDROP RAKE RANCH RANGE RANGER RASPBERRY
RATHER RATTLE REACH REACHING READ READER READING READY REAL REALLY REASON RECOVER RECTANGLE REFLECT
REFLECTION REINDEER RELATE RELATION RELIABLE REMAIN REMARK REMEMBER REMIND REMINDER REMOVE REPAIR
REPEAT REPLACE REPORT REPTILE REQUEST RESPECT REST RETURN REVEAL REWARD RICE RIDDLE RIDE RIDER RIDGE
RIGHT RING RIPPLE RIVER ROAD ROAST ROCK ROCKET ROOM ROOSTER ROOT ROPE ROSE ROTTEN ROUGH ROUND RUMBLE
RUNNER RUNNING RUSH RUST RUSTLE RUSTY
SACK SADDLE SADNESS SAFELY SAFETY SAIL SAILBOAT SAILING SAILOR SAME SAMPLE SAND SANDAL SANDWICH
SANDY SAUSAGE SAVE SCARE SCARECROW SCATTER SCHOOL SCIENCE SCOOTER SCORE SCOUT SCRAMBLE SCRATCH
SCREAM SCREECH SCREEN SCRIBBLE SEAL SEARCH SEASHORE SEASIDE SEASON SEAT SEAWEED SECTION SEED SELECT
SELFISH SELL SEND SENDING SENSIBLE SENT SENTENCE SEPARATE SERIOUS SERVICE SETTLE SEVEN SEVENTEEN
SEVENTY SEVERAL SHADE SHADOW SHAKE SHAKING SHALLOW SHAME SHAPE SHARE SHARK SHARP SHEEP SHEET SHELTER
SHIMMER SHINE SHIP SHIRT SHIVER SHOCK SHOELACE SHOOK SHOPPING SHORE SHORT SHOULD SHOULDER SHOUT
SHOVEL SHOWER SHOWN SHRINK SHUTTER SIDE SIGHT SIGNAL SIGNATURE SILENCE SILENT SILLY SILVER SIMPLE
SINCE SING SINGER SINGLE SINK SISTER SIXTEEN SKATE SKATEBOARD SKETCH SKILL SKIPPING SKIRT SKUNK
SLEEP SLEEPING SLEEPY SLEIGH SLENDER SLICE SLIDE SLIGHT SLIPPER SLOPE SLOW SLOWLY SMALL SMALLER
SMALLEST SMART SMASH SMELL SMILE SMOOTH SMUDGE SNACK SNAIL SNAKE SNEAK SNEEZE SNORE SNOW SNOWBALL
SNOWFLAKE SNOWMAN SNUGGLE SOCK SOCKET SOFTLY SOIL SOLD SOLUTION SOMEONE SOMETHING SOMETIMES SONG
SOON SORROW SORRY SOUND SOUTH SOUTHERN SPACE SPACESHIP SPADE SPARE SPARK SPARKLE SPARROW SPEAK
SPEAKER SPECIAL SPECK SPEECH SPEED SPELL SPELLING SPEND SPENDING SPENT SPICE SPIDER SPILL SPINE
SPINNING SPLASH SPLENDID SPLINTER SPOIL SPOON SPOONFUL SPORT SPOTLESS SPOUT SPRAIN SPRAY SPREAD
SPRING SPRINKLE SPROUT SQUARE SQUEAK SQUEAL SQUEEZE SQUIRREL STABLE STACK STAGE STAIN STAIR STALK
STALL STAMP STAND STANDARD STANDING STARE STARFISH STARLIGHT START STATE STATEMENT STATION STAY
STEADY STEAM STEEL STEEP STEER STICK STICKER STICKY STILL STING STITCH STOCK STOCKING STONE STOOD
STOOL STOPPING STORE STORM STORMY STORY STOVE STRAIGHT STRANGE STRANGER STRAWBERRY STREAM STREET
STRETCH STRING STRONG STRONGER STRONGEST STRUGGLE STUCK STUDENT STUMBLE STUMP SUBJECT SUBMARINE
SUBTRACTION SUCCESS SUDDENLY SUGGEST SUITABLE SUMMER SUNFLOWER SUNLIGHT SUNNY SUNRISE SUNSHINE
SUPPER SUPPORT SUPPOSE SURFACE SURPRISE SURROUND SWALLOW SWARM SWEATER SWEEP SWEET SWEETNESS SWELL
SWIMMER SWIMMING SWING SWITCH
TABLE TABLET TACKLE TAIL TAILOR TAKE TAKING TALK TALKING TALL TALLER TALLEST TANGLE TANK TAUGHT
TEACH TEACHER TEACHING TEAM TEASE TEASPOON TEETH TELEPHONE TELESCOPE TELEVISION TELL TELLING
TEMPERATURE TEMPLE TENDER TENT TERRIBLE TEST TEXTURE THANK THANKFUL THICK THIMBLE THING THINK
THINKING THIRD THIRST THIRSTY THIRTEEN THIRTY THISTLE THORN THOSE THOUGH THOUGHT THOUGHTFUL THOUSAND
THREAD THREE THRILL THROAT THRONE THROUGH THROW THUMP THUNDER TICKET TICKLE TIGHT TIGHTEN TIMBER
TIME TIRED TOAD TOAST TOASTER TODAY TOGETHER TOLD TOMORROW TONIGHT TOOL TOOTH TOOTHBRUSH TOOTHPASTE
TOPPLE TOUGH TOWEL TOWER TOWN TRACE TRACK TRACTOR TRADE TRADITION TRAFFIC TRAIL TRAIN TRAINER
TRAMPOLINE TRANSPORT TRAVEL TRAY TREASURE TREAT TREE TREMBLE TRIANGLE TRICK TRICKLE TRICKY TROUBLE
TROUSERS TROUT TRUCK TRUMPET TRUNK TRUST TRUTHFUL TUMBLE TUNNEL TURKEY TURN TURNIP TURTLE TWENTY
TWICE TWINKLE
UMBRELLA UNABLE UNDER UNDERGROUND UNDERLINE UNDERNEATH UNDERSTAND UNDERWATER UNFOLD UNICORN UNIFORM
UNLESS UNLOCK UNLUCKY UNPACK UNWIND UPPER UPRIGHT UPSTAIRS USEFUL USELESS USUALLY
VACATION VALLEY VALUABLE VANISH VARIOUS VEGETABLE VILLAGE VINE VISIBLE VISION VISITOR VOICE VOWEL
VOYAGE
WADDLE WAKE WAKING WALK WALKING WALL WALLET WALLPAPER WANDER WARM WARMER WASH WASHABLE WASHING WATCH
WATER WATERFALL WATERMELON WAVE WEAK WEALTH WEAR WEATHER WEAVE WEDDING WEDGE WEED WEEKEND WEIGH
WEIGHT WELL WENT WEST WESTERN WHATEVER WHEAT WHEEL WHEELBARROW WHENEVER WHEREVER WHETHER WHILE
WHISTLE WHITE WIDE WIGGLE WILL WILLOW WIND WINDMILL WINDOW WING WINK WINNER WINNING WINTER WIRE WISH
WITHOUT WIZARD WOBBLE WONDER WONDERFUL WOOD WOODEN WORD WORK WORKER WORKING WORLD WORRY WORTH WOULD
WRAPPER WRAPPING WRINKLE WRITE WRITER WRITING WRITTEN WRONG
YARD YEAR YEAST YELL YELLOW YESTERDAY YOUNG YOUNGEST
ZIPPER
