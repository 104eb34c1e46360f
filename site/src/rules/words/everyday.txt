ace act add age ago aid aim air all and ant any ape are ark arm art ask ate awe axe bad bag ban bar
bat bay bed bee beg bet bid big bin bit bow box boy bud bug bun bus but buy cab can cap car cat cod
cog cot cow cry cub cue cup cut dab dad dam day den dew did die dig dim dip doe dog dot dry due dye
ear eat eel egg elf elk elm end era eve eye fan far fat fax fed fee few fig fin fit fix flu fly foe
fog for fox fry fun fur gap gas gem get god got gum gut guy gym had ham has hat hay hem hen her hid
him hip his hit hog hop hot how hue hug hum hut ice icy ill ink inn its ivy jab jam jar jaw jet job
jog jot joy jug key kid kit lab lad lag lap law lay led leg let lid lie lip lit log lot low mad man
map mat may men met mix mob mom mop mud mug mum nab nag nap net new nip nod nor not now nut oak oar
oat odd off oil old one opt orb ore our out owe owl own pad pal pan pat paw pay pea peg pen pet pie
pig pin pit pod pop pot pry pub pup put rag ram ran rap rat raw ray red rib rid rig rim rip rob rod
rot row rub rug run rye sad sag sap sat saw say sea see set sew she shy sin sip sir sit six ski sky
sly sob son sow spa spy sue sum sun tab tag tan tap tar tax tea ten the tie tip toe ton too top tow
toy try tub tug two urn use van vat vet vow wag war was wax way web wed wet who why wig win won yak
yam yap yes yet you zap zip zoo

able ache acid also arch area army atom aunt away axle baby back bail bait bake bald ball band bank
bare bark barn base bath bead beak beam bean bear beat beef been beer bell belt bend bent best bike
bill bind bird bite blew blow blue blur boar boat body boil bold bolt bond bone book boom boot bore
born both bowl brag brew bulb bull bump burn bury bush busy buzz cafe cage cake calf call calm came
camp cane cape card care cart case cash cast cave cell chat chef chew chin chip chop city clam clap
claw clay clip club clue coal coat code coil coin cold comb come cook cool cope copy cord cork corn
cost cozy crab cram crew crib crop crow cube cure curl cute damp dare dark dart dash date dawn deaf
deal dear debt deck deed deep deer deny desk dial dice diet dime dine disc dish disk dive dock does
doll dome done door dose dove down doze drag draw drew drip drop drum duck duet duke dull dump dune
dusk dust duty each earn ease east easy echo edge edit else envy even ever evil exam exit face fact
fade fail fair fall fame fang farm fast fate fawn fear feat feed feel feet fell felt fern file fill
film find fine fire firm fish five fizz flag flap flat flea fled flee flew flip flop flow foal foam
foil fold folk fond font food fool foot fork form fort four fowl free frog from fuel full fury fuse
fuss gain gale game gasp gate gave gaze gear germ gift girl give glad glee glow glue gnaw goal goat
gold golf gone good gown grab gray grew grid grim grin grip grow gulf gull gulp gust hail hair half
hall halt hand hang hard hare harm harp hate haul have hawk hazy head heal heap hear heat heel held
help herb herd here hero hide high hike hill hint hire hiss hive hold hole holy home honk hood hook
hoop hoot hope horn hose host hour howl huge hung hunt hurt hush icon idea idle idol inch into iron
isle itch item jade jail jazz jeep join joke jolt jump junk jury just keen keep kelp kept kick kind
king kiss kite kiwi knee knew knit knob knot know lace lack lady lake lamb lame lamp land lane last
late lava lawn lazy lead leaf leak lean leap left lend lens lent less lick life lift like lily limb
lime limp line link lion list live load loaf loan lock loft lone long look loom loop lord lose loss
lost loud love luck lung lure lurk lush made maid mail main make mane many mare mark mask mast math
maze meal mean meat meet melt mend menu mess mice mild mile milk mill mind mine mint miss mist moan
mole monk mood moon more moss most moth move much mule must myth nail name navy near neat neck need
nest news newt next nice nine node none noon nose note oath obey once only onto ooze open oval oven
over pace pack page paid pail pain pair pale palm pant park part pass past path pave peak pear peck
peek peel peer pick pier pile pill pine pink pint pipe pity plan play plod plot plug plum poem poet
poke pole pond pony pool poor pork port pose post pour pray prod prop puff pull pump pure purr push
quit quiz race raft rage raid rail rain rake ramp rang rank rare rate read real reed reef reel rely
rent rest rice rich ride ring ripe rise risk road roam roar robe rock rode role roll roof room root
rope rose rosy ruby rude ruin rule rush rust sack safe saga sage said sail sale salt same sand sang
sank save scan scar seal seat seed seek seen self sell send sent shed ship shoe shop shot show shut
sick side sift sigh sign silk sing sink site size skid skin skip slam slap slim slip slot slow slug
smug snap snip snow snug soak soap soar sock soda sofa soft soil sold some song soon sore sort soul
soup sour spin spot star stay stem step stew stir stop such suit sung sunk sure surf swam swan swap
sway swim taco tail take tale talk tall tame tank tape task taxi team tear tell tend tent test text
than that thaw them then they thin this tick tide tidy tile tilt time tint tiny tire toad told tomb
tone took tool tore torn toss tour town trap tray tree trim trip trot true tube tuck tuna tune turn
twig twin type ugly undo unit upon urge user vain vary vase vast veil vein verb very vest vice view
vine volt vote wade wail wait wake walk wall wand want warm warn wary wash wasp wave wavy weak wear
weed week weep well went were west what when whim whip wide wife wild will wind wine wing wink wipe
wire wise wish with woke wolf wood wool word wore work worm worn wrap wren yank yard yarn yawn year
yell yelp yolk your zeal zero zest zinc zone zoom

about above acorn actor acute adapt admit adopt adore adult after again agent agile agree ahead
alarm album alert alike alive alley allow alone along aloud alter amaze amber among ample amuse
angel anger angle angry ankle annoy apart apple apply apron arena argue arise aroma arrow aside
attic avoid await awake award aware awful bacon badge badly bagel baker banjo baron basic basin
bathe beach beard beast began begin being below bench berry birch birth black blade blame blank
blast blaze bleak bleed blend bless blind blink bliss block blood bloom blunt blush board boast
bonus boost booth brace braid brain brake brand brass brave bread break breed brick bride brief
brine bring brisk broad broke brook broom brown brush build built bunch burst cabin cable camel
canal candy canoe cargo carry carve catch cause chain chair chalk chaos charm chart chase cheap
cheat check cheek cheer chess chest chick chief child chill chime chirp choir chose cider claim
clamp clash clasp class clean clear clerk click cliff climb cling cloak clock close cloth cloud
clown coach coast cocoa comet coral couch could count court cover crack craft crane crash crate
crawl crazy creak cream creek creep crest crime crisp cross crowd crown cruel crumb crush crust
curly curve cycle daily dairy daisy dance decay delay delta dense depth diary diner dirty ditch
dizzy dodge doubt dough dozen draft drain drank dream dress drift drill drink drive drove drown
dusty eager eagle early earth eaten eerie eight elbow elder elect elite empty enemy enjoy enter
entry equal erase error erupt essay evade event every exact exist extra fable faint fairy faith
false fancy fatal fault feast fence ferry fetch fever field fifth fifty fight final first flame
flash flask fleet flesh fling float flock flood floor flour flush flute focus foggy force forge
forty found frame fraud fresh front frost frown froze fruit fudge fully funny fuzzy geese genie
ghost giant given glare glass gleam glide globe glory glove goose grace grade grain grand grant
grape graph grasp grass grate grave gravy graze great greed green greet grief grill grind groan
group grove growl grown guard guess guest guide habit happy hardy harsh hasty hatch haunt heard
heart heavy hedge hello heron hinge hobby hoist honey horse hotel hound house hover human hurry
ideal igloo image inlet inner irony issue ivory jeans jelly jewel joint jolly judge juice juicy
kayak knead kneel knife knock known koala label ladle lance large laser latch later laugh layer
learn lease least leave legal lemon level lever light limit linen liver llama local lodge loose
lower loyal lucky lunch magic major manor maple march marry marsh match maybe mayor meant medal
melon mercy merge merry messy metal meter minor misty model moist money month moose moral motel
motor mound mount mouse mouth movie muddy munch mural music naive nerve never night ninth noble
noise noisy north noted novel nudge nurse occur ocean offer often olive onion opera orbit order
organ other otter ought outer owner paint panda panel panic pansy paper party pasta paste patch
pause peace peach pearl pecan pedal penny perch petal phase phone photo piano piece pilot pinch
pitch pizza place plain plane plank plant plate plaza plead pluck plump poach point porch pouch
pound power prawn press price pride prime print prism prize probe proof proud prove prowl prune
pulse punch pupil puppy purse quack quake queen quest quick quiet quilt quite quota quote radar
radio rainy raise ranch range rapid raven reach react ready realm rebel regal relax relay renew
reply rider ridge right rigid rinse risky rival river roast robin robot rocky rough round route
royal ruler rural rusty salad salty sandy sauce savor scale scare scarf scene scent scold scone
scoop score scout screw scrub seize sense serve seven shade shake shall shame shape share shark
sharp shave sheep sheet shelf shell shift shine shiny shirt shock shone shook shoot shore short
shout shove shrub shrug sight silly since siren sixth sixty skate skill skirt skull slant slate
sleek sleep slept slice slick slide slope small smart smash smell smile smoke snack snail snake
snare sneak sniff snore snout snowy solar solid solve sorry sound south space spade spare spark
speak spear speed spell spend spent spice spicy spill spine split spoil spoke spoon sport spray
squad squid stack staff stage stain stair stake stale stall stamp stand stare start state steak
steal steam steel steep steer stern stick stiff still sting stock stole stomp stone stood stool
store storm story stove straw stuck study stuff stump style sugar suite sunny super surge swamp
swarm swear sweat sweep sweet swell swept swift swing swirl swoop sword syrup table taken taste
tasty teach tease teeth tense tenth thank their theme there these thick thief thing think third
thorn those three threw throw thumb tidal tiger tight timid tired title toast today token tooth
topic torch total touch tough towel tower trace track trade trail train tread treat trend trial
tribe trick trout truck truly trunk trust truth tulip tutor twice twirl twist uncle under union
unite untie until upper upset urban usual vague valid value valve vault verse video villa visit
vital vivid voice vowel wafer wagon waist waste watch water weave weigh weird whale wheat wheel
where which while whisk white whole whose widow width windy witch witty woken woman women world
worry worse worst worth would wound woven wreck wrist write wrong wrote yacht yearn yeast yield
young youth zebra

absent accent accept access across action active actual admire advice advise afford afraid agenda
almond almost always amount anchor animal answer anthem anyone appeal appear arcade arctic around
arrest arrive artist ascend ashore asleep aspect assist attach attack attend author autumn avenue
awaken backup badger bakery ballet bamboo banana bandit banker banner barber barely barley barrel
basket battle beacon beaker beauty beaver became become beetle before behave behind belief belong
beside better beware beyond bitter blazer blouse bonnet border borrow bother bottle bottom bounce
branch breath breeze bridge bright broken bronze bubble bucket buckle budget bundle burden burger
burrow butler butter button cactus camera camper candle cannon canvas canyon carbon career carpet
carrot carton castle casual cattle caught cavern celery cellar cement center cereal chance change
chapel charge cheese cherry chisel choice choose chorus chosen cinema circle circus citrus clever
client climax closet clover clumsy coffee collar colony column combat comedy common cookie copper
corner cosmic cotton county couple course cousin coward cradle crater crayon create credit crouch
cruise crunch custom dagger damage dancer danger dealer debate decade decent decide deduce defeat
defend define degree demand dental depart depend desert design desire detail detect device devour
dinner direct divide divine doctor dollar domain donate donkey double dragon drawer driver during
earned easily editor effect effort eighty either eleven embark emerge empire employ enable endure
energy engine enough ensure entire equals errand escape estate exceed except excite excuse exhale
expand expect expert export fabric factor falcon family famous farmer fasten father faucet feline
fellow female fender ferret fiddle fierce figure filter finale finger finish flavor flight floral
flower fluent folder follow forest forget formal fossil foster fourth freeze fridge friend fright
fringe frozen future gadget galaxy gallon gallop garage garden garlic gather gentle gerbil ginger
glance glider global goblin golden gospel govern gravel grease ground growth guitar hamlet hammer
hamper handle happen harbor hardly health heater heaven height helmet herald hermit hidden hockey
hollow honest hornet humble hunger hungry hunter hurdle ignore impact import income indeed indoor
infant inform inhale injure inland insect inside insist intend invade invent invest invite island
itself jacket jaguar jersey jester jigsaw jingle jockey jumble jumper jungle junior kennel kernel
kettle kidney kindle kitten knight ladder lagoon lament laptop lately latest launch lawyer leader
league legend length lentil lesson letter likely linger liquid listen litter little lively lizard
locate locker locket lonely lotion lounge lovely lumber magnet maiden mainly mammal manage manner
mantle marble margin marine marker market marlin marvel mascot master matter meadow medium mellow
melody member memory menace mental mentor method middle mingle minnow minute mirror misery mitten
mobile modern modest moment monkey morsel mostly mother motion muffin muscle museum mussel mutter
myself napkin narrow nation native nature nearby nearly neatly nectar needle nephew nibble nickel
nimble ninety nobody noodle normal notice notion number object oblong obtain office online option
orange orchid origin orphan outfit outlet output oxygen oyster packet paddle palace pantry parade
parcel pardon parent parrot pastel pastry patrol peanut pebble pencil people pepper period permit
person phrase pickle picnic pigeon pillar pillow pirate planet plenty plunge pocket poetry poison
police polish polite ponder poodle portal poster potato potion powder praise prayer prefer pretty
priest prince prison profit proper proven public puddle puffin puppet purple puzzle quartz quiver
rabbit racket radish raisin random ranger rarely rascal rather rattle reader really reason recall
recent recipe record reduce refuse regard region regret reject relate relief relish remain remark
remedy remind remote remove rental repair repeat report rescue resist resort result retail retain
retire return reveal review reward rhythm ribbon riddle ripple rocket roller rotate rubber rudder
runner rustle saddle safari safely safety sailor salmon salute sample sandal saucer savage scarce
scheme school scrape scream screen script scroll search season second secret secure seldom select
senior sequel series settle shadow shield shiver should shovel shower shrimp shrine shrink signal
silent silver simple singer single sister sketch sleeve sleigh slogan slowly smooth sneeze soccer
social socket soften sonnet sorrow source speech sphere spider spinal spiral spirit splash sponge
spread spring sprint sprout square squash squeak squirt stable staple starch statue status steady
stereo sticky stitch strain strand stream street stride strike string stripe stroke stroll strong
studio submit subtle sudden suffer summer summit sunset supper supply surely survey switch symbol
system tablet tackle tailor talent tangle target teapot temper temple tenant tender tennis thanks
theory thirst thirty thread threat thrill thrive throat throne ticket tickle timber tinsel tissue
toffee tomato tongue toward travel treaty trench triple trophy tumble tunnel turkey turnip turtle
twelve twenty umpire unable uneven unfair unfold unique unless unlike unlock unpack unreal unrest
unwrap update uphill urchin urgent useful valley vanish velvet vendor verbal vessel viewer violet
violin vision volume voyage waffle waiter walker wallet walnut walrus wander warden warmth wealth
weapon weasel weekly weight wicked widely willow window winner winter wisdom within wizard wobble
wonder wooden worker worthy wrench writer yellow yogurt zipper
