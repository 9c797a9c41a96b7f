ACE AGE AID AIM AIR ALE ANT ARC ARK ARM ART ASH ATE AXE BAG BAR BAT BAY BED BEE BIN BIT BOA BOG BOW
BOX BUD BUN CAN CAP CAT COB COD COT COW CRY CUB CUP CUT DAM DAY DEN DEW DIG DIM DIP DOE DOG DOT DRY
DYE EAR EAT EBB EEL EGG ELK ELM END ERA EVE EWE EYE FAN FAR FED FEN FEW FIG FIN FIR FLY FOG FOX FUN
FUR GAP GEM HAT HAY HEM HEN HIP HOE HOG HOP HOT HUE HUM HUT ICE INK INN IVY JAM JAR JAY JOY JUG KEY
KID KIN LAP LAY LEA LED LEG LET LID LIP LIT LOG LOT LOW MAP MAT MIX MOP MOW MUD MUG NAP NET NEW NIB
NOD NUT OAK OAR OAT ODE OIL OLD ONE ORB ORE OWL PAN PAT PAW PEA PEG PEN PET PIE PIG PIN PIP PIT POD
POT PUP RAM RAT RAW RAY RED RIB RIM ROD ROE ROW RUE RUG RUN RUT RYE SAP SAW SEA SET SEW SHY SIP SIT
SKY SOD SON SOW SOY SPA STY SUN TAN TAP TAR TEA TEN TIE TIN TIP TOE TON TOP TUB TUG URN VAT WAX WAY
WEB WET WIN YAM YEW

ACRE ALOE ARCH AREA ARID AUNT BAKE BALE BALM BAND BANK BARE BARK BARN BASE BATH BEAD BEAM BEAN BEAR
BEAT BEET BELL BELT BEND BIRD BITE BLUE BOAR BOAT BOIL BOLD BONE BOOT BOWL BRAN BREW BRIM BULB BULL
BURN BUSH CAKE CALF CALM CAMP CANE CAPE CARE CARP CART CASK CAVE CHAT CHIN CLAN CLAY CLOD COAL COAT
COIL COIN COLD COLT COMB CONE COOK COOL COOP CORD CORE CORK CORN COVE CRAB CROP CROW CURD CURE DALE
DAMP DARE DARK DART DATE DAWN DEAL DEAR DEED DEEP DEER DELL DIAL DICE DILL DINE DIRT DISH DOME DOOR
DOVE DOWN DOZE DRAW DRIP DROP DRUM DUCK DUNE DUSK DUST EARN EASE EAST ECHO EDGE FACE FAIR FALL FARE
FARM FAWN FEED FERN FINE FIRE FISH FLAG FLAT FLAX FLOW FOAL FOAM FOLD FOLK FOOD FORD FORK FORT FOWL
FREE FROG GAIN GALE GAME GATE GIFT GLAD GLEN GLOW GOAT GOLD GOOD GRAY GRIN GRIT GROW GUST HAIL HALF
HALL HALO HAND HARE HARP HAWK HAZE HEAD HEAL HEAP HEAR HEAT HELP HEMP HERB HERD HERO HIDE HILL HINT
HIVE HOLD HOLE HOME HOOD HOOF HOPE HORN HOSE HOST HOUR HUSK IDEA IDLE IRIS IRON ISLE JADE KALE KEEP
KILN KIND KITE KNOT LACE LADY LAIR LAKE LAMB LAMP LAND LANE LARK LAST LATE LAWN LEAD LEAF LEAK LEAN
LEAP LEEK LEND LENT LIFE LIFT LILY LIME LINE LION LIST LOAF LOAM LOAN LOFT LONE LONG LOOM LORE LOSE
LOVE LUCK LUSH LUTE MADE MAIL MAIN MALT MANE MARE MAST MATE MAZE MEAD MEAL MEAT MELT MEND MICE MILD
MILE MILK MILL MIND MINE MINT MIRE MIST MOAT MOLE MOON MOOR MORE MOSS MOST MOTH MULE NAIL NAME NEAR
NEAT NEST NICE NINE NODE NOON NOSE NOTE OATH OKRA ONCE OPEN OVAL OVEN OVER OXEN PACE PAGE PAIL PAIR
PALE PALM PANE PARK PART PAST PATH PEAK PEAL PEAR PEAT PEEL PICK PIER PILE PINE PINT PIPE PLAN PLAY
PLOT PLOW PLUM POEM POET POLE POND PONY POOL PORE PORT POST POUR PURE RACE RAFT RAIL RAIN RAKE RARE
RATE READ REAL REAP REED REEL REIN RENT REST RICE RICH RIDE RIND RING RIPE RISE ROAD ROAM ROAN ROBE
ROCK ROLE ROLL ROOF ROOK ROOM ROOT ROPE ROSE RULE RUSH RUST SACK SAFE SAGE SAIL SALE SALT SAME SAND
SAVE SEAL SEAM SEAT SEED SEND SHED SHOE SIDE SIFT SIGN SILK SILO SILT SING SINK SITE SLED SLIP SLOE
SLOW SNOW SOAK SOAP SOAR SOFA SOFT SOIL SOLE SONG SOON SORT SOUL SOUP SOUR SOWN SPIN STAR STEM STEP
STEW STIR SWAN SWIM TAIL TALE TALL TAME TARE TARN TART TEAL TEAM TEAR TEND TENT THAW THIN TIDE TIDY
TILE TILL TIME TINT TOAD TOIL TONE TOOL TOWN TRAY TREE TRIM TROT TRUE TUNE TURF TURN TWIG VALE VANE
VASE VEIL VEIN VINE VOLE WADE WAGE WAIT WAKE WALK WALL WAND WANE WARM WASH WASP WAVE WEAR WEED WEIR
WELL WEST WIDE WILD WIND WINE WING WISE WISH WOLF WOOD WOOL WORD WORK WORM WREN YARD YARN YEAR YOKE

ACORN ADOBE AGILE AISLE ALDER AMBER AMPLE ANISE APPLE APRON ARBOR ASIDE ASPEN ASTER BAKER BARGE
BASIL BASIN BEACH BEARD BEAST BEECH BERRY BIRCH BLADE BLAZE BLESS BLOOM BOARD BOUGH BOWER BRAID
BRAIN BREAD BRIAR BRICK BRIDE BRINE BRING BROAD BROOK BROOM BROTH BRUSH CABIN CAMEL CANAL CANOE
CARGO CEDAR CHAIN CHAIR CHALK CHANT CHARD CHARM CHART CHEER CHEST CHILD CHIME CHIVE CHOIR CHORE
CHURN CIDER CLEAN CLEAR CLIFF CLIMB CLOAK CLOSE CLOTH CLOUD CLOVE COAST COMET CORAL COUNT COURT
CRANE CRATE CREAM CREEK CRESS CREST CRISP CROWN CRUST CUMIN DAIRY DAISY DANCE DELTA DEPTH DITCH
DOZEN DRAIN DRAKE DREAM DRESS DRIFT DRINK DRONE EAGER EAGLE EARLY EARTH EAVES EGRET ELDER EMBER
FABLE FEAST FENCE FERRY FIELD FINCH FLAME FLASK FLEET FLINT FLOAT FLOCK FLOOD FLORA FLOUR FLUTE
FORGE FRESH FROND FRONT FROST FRUIT GABLE GIANT GLADE GLASS GLEAM GLEAN GLIDE GLOBE GOOSE GORGE
GORSE GOURD GRACE GRADE GRAIN GRAND GRANT GRAPE GRASS GRATE GRAZE GREAT GREEN GREET GRIND GROVE
GUARD GUEST GUIDE HATCH HAVEN HAZEL HEART HEATH HEDGE HERON HINGE HOARD HONEY HORSE HOUND HOUSE
INLET IVORY KNEEL LADLE LARCH LARGE LATER LAUGH LAYER LEARN LEAST LEDGE LEMON LEVEL LIGHT LILAC
LINEN LLAMA LODGE LOOSE LOTUS LUNAR LUNCH MAIZE MANGO MANOR MAPLE MARCH MARSH MASON MEDAL MELON
MERRY METAL MOIST MONTH MOOSE MOUND MOUNT MOUSE MOUTH MULCH NIGHT NOBLE NORTH NURSE OASIS OCEAN
OCHRE OLIVE ONION OPERA ORBIT ORDER OTTER OWNER PAINT PANEL PASTE PATCH PEACE PEACH PEARL PECAN
PEDAL PERCH PETAL PIANO PIECE PLACE PLAIN PLANE PLANT PLATE PLUME POINT POPPY PORCH POUCH PRESS
PRIDE PRIME PRIZE PRUNE PULSE QUAIL QUIET RAISE RANCH RANGE RAVEN REACH REALM RELAY RIDGE RINSE
RIPEN RIVER ROAST ROBIN ROOST ROUND ROUTE RURAL SAINT SALAD SAUCE SCALE SCARF SCENT SCONE SEDGE
SERVE SHADE SHAKE SHALE SHAPE SHARE SHAWL SHEAF SHEAR SHEEP SHEET SHELF SHELL SHINE SHIRE SHOAL
SHOOT SHORE SHORT SHRUB SIEVE SLATE SLEEP SLEET SLICE SLIDE SLOPE SMILE SMOKE SNAIL SNAKE SOLAR
SOUND SOUTH SPACE SPADE SPARE SPARK SPEAR SPELT SPICE SPILL SPIRE SPOKE SPOON SPORE SPOUT SPRAY
SPRIG STACK STAGE STAIR STAKE STALK STAND STARE START STEAM STEED STEEL STEEP STEER STILE STILL
STOAT STONE STOOL STORE STORK STORM STORY STOVE STRAW STRAY SUGAR SWALE SWARM SWEET SWIFT TABLE
TASTE TEACH THORN THREE THYME TIGER TOAST TORCH TOWEL TOWER TRACE TRACK TRADE TRAIL TRAIN TREAD
TREAT TROUT TRUNK TRUTH TUBER TULIP TWINE UNDER VALVE VERSE VOICE WAGON WASTE WATCH WATER WEAVE
WHALE WHEAT WHEEL WHOLE WORLD WOVEN YEAST YIELD YOUNG

ALMOND AMULET ANCHOR ANIMAL ARABLE AUTUMN BADGER BANNER BARLEY BARREL BASKET BEACON BEETLE BORDER
BOTTLE BRANCH BREEZE BRIDGE BRIDLE BRIGHT BUCKET BUTTER CANDLE CANYON CARPET CARROT CASTLE CATTLE
CELERY CELLAR CEREAL CHEESE CHERRY CHORUS CINDER CITRON CLOVER COPPER CORNER CRADLE CRATER CREATE
CREDIT CUCKOO DAMSEL DESERT DINNER DONKEY DRAGON DRENCH ENDIVE ESTATE FALLOW FAMILY FARMER FATHER
FENNEL FERRET FLEECE FLOWER FORAGE FOREST FRIEND FURROW GARDEN GARLIC GARNER GATHER GENTLE GINGER
GOLDEN GRAVEL GROUND GROWER HAMLET HARBOR HARROW HEARTH HEATER HERALD HERMIT HOLLOW HORNET INSECT
ISLAND KERNEL KETTLE LADDER LAGOON LAUREL LEADER LENTIL LINDEN LINNET LISTEN LIZARD LOCUST MAIDEN
MANTLE MARBLE MARKET MARROW MASTER MEADOW MEDLAR MELLOW MELODY MILLER MIRAGE MORTAR MOSAIC MOTHER
MUSLIN MYRTLE NATIVE NATURE NECTAR NETTLE NUTMEG ORANGE ORCHID ORIOLE OUTLET PADDLE PARCEL PARDON
PARENT PASTEL PASTRY PEBBLE PEPPER PIGEON PLANET PLENTY PLOVER POPLAR PORTER POTATO QUINCE RABBIT
RADISH RAISIN RAVINE REAPER REASON RELISH RIPPLE ROOTED RUSTIC SADDLE SAILOR SALMON SAUCER SCYTHE
SEASON SENIOR SERENE SESAME SETTLE SHADOW SHOVEL SHOWER SHRINE SICKLE SIGNAL SILENT SILVER SINGER
SISTER SLUICE SORREL SOURCE SPIDER SPIRAL SPLASH SPREAD SPRING SPROUT SQUASH STABLE STAPLE STARRY
STREAM STREET STRIDE STRING STRIPE STROLL SUMMER SUNLIT SUNSET SUPPER TAILOR TAVERN TEMPLE TENDER
THATCH THIRST THREAD THRIVE THRONE THRUSH TIMBER TINDER TOMATO TRAVEL TRENCH TROWEL TURNIP TURTLE
VALLEY VELVET VIOLET WALNUT WANDER WARMTH WEALTH WEASEL WEAVER WILLOW WINDOW WINTER WONDER

ALMANAC APRICOT BALANCE BARGAIN BLANKET BLOSSOM BRAMBLE CABBAGE CARAVAN CASCADE CHANNEL CHAPTER
CISTERN COMPOST COTTAGE COUNTRY CRICKET CURRENT CYPRESS DEWDROP DRIZZLE DROUGHT EARTHEN EVENING
FEATHER FERTILE GARLAND GRANARY GRANITE HARVEST HAYLOFT HEATHER HORIZON JASMINE LANTERN LEATHER
LETTUCE MEANDER MINERAL MONSOON MORNING MUSTARD NOURISH ORCHARD OREGANO PARSLEY PARSNIP PASTURE
PEASANT PITCHER PLANTER PRAIRIE PRALINE PUMPKIN RAINBOW RIVULET ROOSTER SAFFRON SAPLING SHELTER
SPARROW SPINACH SUNDIAL SUNRISE SWALLOW TERRACE THICKET THISTLE THUNDER TORRENT TRELLIS TRICKLE
VILLAGE WEATHER

DAYLIGHT FARMLAND FESTIVAL FOUNTAIN GARDENER HERDSMAN HILLSIDE IRRIGATE LAVENDER LEMONADE MARIGOLD
MIDNIGHT MOONRISE MOUNTAIN MULBERRY OLEANDER PHEASANT PRIMROSE RIVERBED ROSEMARY SEEDLING SHEPHERD
SOLSTICE STARLING STRAINER SUNLIGHT SUNSHINE TAMARIND TORTOISE TWILIGHT VINEYARD WINDMILL WOODLAND

CORIANDER COURTYARD GRAPEVINE HOMESTEAD MILLSTONE MOONLIGHT NIGHTFALL PARTRIDGE RAINWATER RESERVOIR
SANDSTONE STARLIGHT STONEWORK SUNFLOWER TANGERINE WATERFALL

WATERMELON WELLSPRING WILDFLOWER

POMEGRANATE
