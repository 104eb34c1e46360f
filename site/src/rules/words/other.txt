aah abs ado ads aft aha ahs ail alb ale alp alt amp app apt arc ash asp auk ave awl aye baa bah bib
bio boa bob bod bog boo bop bot bra bro brr bum bye cad cam caw cob col con coo cop cos cox coy cud
cur cwm dal dee def din dis doc doh don dos dub dud
dug duh dun duo ebb eek eft ego eke ell emu eon ere
erg err eta ewe fab fad fen fey fez fib fie fir fob
fop fro gab gad gag gal gay gee gel gig gin git gnu gob
goo gun hag hah haw heh hew hex hey hic hie hmm hob hod hoe hub huh ick ifs ilk imp ins ion ire irk
jag jay jib jig jut keg ken kin kip koi lam lax lea lee lei lob loo lop lox lug lye mac mar maw max
med meh mew mid mil min mod moo mow nah nan nay nee
neo nib nil nit nix nob nth nub nun nus oaf obi ode
oft ohm oho ohs ole oof ooh ops orc ova pap par pas
pec pee pep per pew phi pic pip pix ply poi pol pom
poo pow pox pro psi pug pun pus qua rad rah raj rec ref rem rep ret rev rho roc roe rue rum rut sac
sax sec sex shh sic sim sis ska sod sol sop sot sox soy sty sub sup tad tam tao tat tau tee thy tic
til tin tis tog tom tor tot tsk tun tut tux ugh uke ump ups vac veg vex via vie vim vis wad wan
wee wit wiz woe wok woo wow wry yaw yay yea yen yep yew yin yip yon yuk yum yup zag zed zen zig zit

aahs abbe abed abet ably abut aced aces achy acme
acne acre acts adds ados adze aeon afar agar aged ages
agog ague ahas ahem ahoy aide aids ails aims airs
airy ajar akin alas albs alee ales alga alit ally alms
aloe alps alto alts alum amen amid ammo amok amps ands anew
ankh anon ante anti ants aped apes apex apps apse aqua arcs
aria arid arks arms arts arty arum ashy asks asps
atop auks aura auto aver aves avid avow awed awes awls
awry axed axes axis axon ayes baas babe bade bags bale balk balm bane bang bani bans barb bard bars
bash bask bass bast bate bats baud bawl bays beau beck beds beep bees beet begs berg berm beta bets
bevy bias bibs bide bids bier bile bilk bine bins bios bits blab blah blat bled blip blob bloc blog
blot boas bobs bode bods bogs bole boll bolo bomb
bonk bony boon boor boos bops boss bots bout bows boxy
boys bozo brad bran bras brat bray bred brie brig brim bros brow buck buds buff bugs bulk bums bung
bunk buns bunt buoy burg burl burp burr bust buts
butt buys byes byre byte cabs cads cagy calk cams cans
cant capo caps carb carp cars cask cats caws cede
celt cent cert chad chai chap char chic chid chit chow
chug chum ciao cist cite clad clan clef clod clog clop clot cloy coax cobs coda cods coed cogs
coif coke cola cols colt coma comp cone conk cons coop coos coot cops core cosy cote cots coup cove
cowl cows coxa crag crud crux cubs cuds cued cues cuff cull cult cups curb curd curs curt cusp cuss
cuts cwms cyan cyst czar dabs dace dads daft dais
dale dals dame damn dams dang dank darn data daub days
daze dead dean deco deem dees deft defy deli dell
demo dens dent dews dewy dhow died dies digs dill dims
ding dins dint dips dire dirk dirt diss diva docs dodo doer doff doge dogs dojo dole dolt dons doom
dope dopy dork dorm dory dosa dost dote doth dots dour
dozy drab dram drat dray dreg drey drub drug dual dubs
duct dude duds duel dues duff duly dumb dung dunk
duns duos dupe dyad dyed dyer dyes dyne earl ears eats
eave ebbs ecru eddy edgy eels efts eggs egos eked ekes elan elks ells elms emir emit emus ends eons
epee epic eras ergo ergs errs erst espy etas etch
euro eves ewer ewes exes expo eyed eyes fads fain fake
fans fare fats faun faux faze feds fees fend fens
fess feta fete feud fiat fibs fief fife figs fink fins
firs fist fits flab flak flan flaw flax flay flex flit floe flog flub flue flus flux fobs foci foes
fogs fogy fops fora ford fore foul foxy fret fume fund funk furl furs fuzz gabs gads gaff gaga gags
gait gala gall gals gamy gang gaol gape gaps garb
gash gawk gawp gays geek gees geez geld gels gems gene gent
gets gibe gigs gild gill gilt gins gird girt gist gits
glam glen glib glob glom glum glut gnat gnus goad gobs
gods goer goes gong goof goon goop goos gore gory
gosh goth gout grad gram gran grey grit grog grok grub
guck gums gunk guns guru gush guts guys gyms gyre gyro hack hags hake hale halo hams hank hark hart
hash hasp hast hath hats haws hays haze heck heed
heft heir hell helm hemp hems hens hers hewn hews hick
hied hies hilt hind hips hits hoax hobo hobs hock
hods hoed hoes hogs holt hone hoof hops hove hows hubs
hued hues huff hugs hula hulk hull hump hums hunk hurl husk huts hymn hype iamb ibex ibis iced ices
icky idem ides idly idyl iffy ilks ills imam imps info
inks inky inns ions iota ired ires iris irks jabs jack jags
jamb jams jape jars java jaws jays jean jeer jell jerk jest jets jibe jibs jigs jilt jinn jinx jive
jobs jock jogs josh jots jowl joys judo jugs juke jute juts kale keel kegs keno kens kepi kerb keys
khan kids kill kiln kilo kilt kine kink kips kith kits knap knar koan kola kook labs lacy lade lads
lags laic laid lain lair lama lams lank laps lard lark lase lash lass lath laud lave laws lays laze
leal leas leek leer lees legs leis lest lets levy lewd liar lice lids lied lief lien lies lieu lilt
limn limo ling lino lint lips lira lisp lite loam lobe lobs loch loci loco lode loge logo logs loin
loll loon loos loot lope lops lore loth lots lout lows luau lube luff luge lugs lull lump lust lute
luxe lyes lynx lyre mace macs mage magi maim male
mall malt mama mana mans maps mars mart mash mass mate
mats maul maws maxi mayo mays mead meds meek mega meld meme memo meow mere mesa mesh meta mete mewl
mews mica mien miff mike mils mime mini mink mins
minx mire miry miso mite mitt moat mobs mock mode mods
mojo mold moll molt moms mono moor moos moot mope mops morn mote mown mows muck muds muff mugs mull
mums murk muse mush musk muss mute mutt naan nabs
nada nags nana nans nape naps narc nary nave nays neap
neon nerd nets nibs nick nigh nils nips nits nobs
nods noel noes noir nook nope norm nosh nosy noun nova
nubs nude nuke null numb nuns nuts oafs oaks oars
oats obis oboe odds odes odor offs ogee ogle ogre ohms oils
oily oink okay okra olds oleo omen omit ones onus
onyx oohs oops oozy opal opts opus oral orbs orca orcs ores
oryx orzo ouch ours oust outs ouzo ovum owed owes owls owns oxen pact pads pall pals pane pang pans
papa paps pare pars pate pats pawn paws pays peal peas peat pecs peed peep pees pegs pelt pend pens
pent peon peps perk perm pert peso pest pets pews pfft phew phis pica pics pied pies pigs pike ping
pins pips pita pith pits plat plea pled plop plow ploy plus pock pods poky poll polo pols poly pomp
poms pong pooh poop poos pope pops pore posh posy pots
pout pram prep prey prig prim prof prom pros prow psis psst
pubs puce puck pugs puke pulp puma punk puns punt puny pupa pups purl puss puts putt pyre quad quay
quid quip quod rack racy rads raga rags raja rams rand rant raps rapt rash rasp rath rats rave rays
raze razz ream reap rear recs redo reds reek refs
rein rend repo reps revs rhea rhos ribs rick rids rife
riff rift rigs rile rill rime rims rind rink riot
rips rite roan robs rocs rods roes roil romp rook ropy
rota rote roti rots roue rout rove rows rube rubs
ruck rued rues ruff rugs rump rums rune rung runs runt
ruse rusk ruts ryes sacs sago sags sake sane sans saps sari sash sass sate sawn saws saxe says scab
scam scat scow scry scud scum seam sear seas secs
sect seem seep seer sees semi sera serf seta sets sewn
sews shad shah sham shaw shim shin shiv shod shoo shun sics sill silo silt sims sine sins sips
sire sirs sits skew skim skis skit slab slag slat slaw slay sled slew slid slit slob sloe slog slop
slum slur smog smut snag snit snob snot snub sobs sods sole solo sols soma sons soot sops sots sown
sows soya soys spam span spar spas spat spay spec
sped spew spit spiv spry spud spun spur stab stag stat
stow stub stud stun stye subs suck suds sued sues suet sulk sump sums suns sups suss swab swag swat
swig swum sync tabs tabu tach tack tact tads tags talc tamp tams tang tans taps tare tarn taro tarp
tars tart tats taus taut taxa teak teal teas teat tech teed teem teen tees temp tens term tern thee
thou thru thud thug thus tics tied tier ties tiff tike tiki till tils tine ting tins tips toed
toes toff tofu toga togs toil toke toll tome toms
tong tons toot tope tops tori tors tort tote tots tout
tows toys tram trek trio trod trug tsar tsks tuba
tubs tufa tuft tugs tuns turf tusk tuts tutu twee twit
twos tyke typo tyre tyro tzar ukes ulna umps unto
urea urns used uses vacs vale vamp vane vans vape vats
veal veep veer veld vena vend vent veto vets vial
vibe vied vies vile vims viol visa vise vita viva vlog
void vole vows wack wadi wads waft wage wags waif wale wane ward ware warp wars wart wast watt waxy
ways weal wean webs weds weer wees weft weir weld
welt wend wept wets wham whee whet whew whey whir whit
whiz whoa whom whop whys wick wifi wigs wiki wile wilt wily wimp wino wins wiry wisp wits woad woes
woks wold womb wonk wont woof woos wort wove wows writ
wuss yaks yams yang yaps yawl yawp yaws yeah yeas yech yens yeti
yews yins yipe yips yoga yogi yoke yore yowl yuan
yuck yuks yule yurt zags zany zaps zebu zeds zein zeta
zigs zing zips ziti zits zoos

aahed abaci aback abaft abase abash abate abbes abbey
abbot abets abhor abide abler abode abort abuse abuts
abuzz abyss ached aches acids acing acmes acnes acres acrid acted adage added adder addle adept
adieu adios admin adobe adorn adzes aegis aeons aerie affix afire afoot afoul agape agars agate
agave aging aglow agony agora agues ahold aided aides ailed aimed aioli aired aisle alder algae
algal alias alibi alien align allay allot alloy aloes aloft aloha aloof alpha altar altos alums
amass amble amend amens amigo amino amiss amity amour
amped amply angst anime anion anise ankhs annex annul
anode anted antes antic antis antsy anvil aorta apace
aphid aping appal apses apter aptly aquas arbor arced
ardor areas argon argot arias armed armor arose
array arson artsy arums ascot ashed ashen ashes asked
askew aspen aspic assay asset aster astir atilt atlas atoll atoms atone atria attar audio audit
auger augur aunts aunty aurae aural auras autos
auxin avail avast avers avert avian avows awash awing
awoke axial axing axiom axles axons azure baaed babes backs baddy baggy bails bairn baits baize
baked bakes balds baled bales balks balky balls bally balms balmy balsa banal bands bandy banes
bangs banks banns barbs bards bared barer bares barge barks barns basal based baser bases basil
basis basks baste basts batch bated bates baths batik baton batty bauds bawdy bawls bayed bayou
beads beady beaks beams beans bears beats beaus
beaut beaux becks beech beefs beefy beeps beers beery
beets befit befog begat beget begot begun beige
belay belch belie belle bells belly belts bends bents
beret bergs berms berth beryl beset besot bests betas betel bevel bezel bible biddy bided bides
bidet biers bight bigot biked biker bikes biles bilge bilks bills binds bines binge bingo biome
biota biped birds bison bites bitty blabs blahs bland
blare blase blats bleat bleep blest blimp blips blitz
bloat blobs blocs blogs bloke blond blots blown blows blued bluer blues bluff blurb blurs blurt
boars boats boded bodes boffo bogey boggy bogie
bogus boils boles bolls bolos bolts bombs bonds boned
bones boney bongo bonks bonny booby booed books booms boons boors boots booty booze boozy borax
bored borer bores borne bosom bossy bosun botch bothy bough bound bouts bowed bowel bower bowls
boxed boxer boxes bozos bract brads brags brans brash brats bravo brawl brawn brays bream brews
briar bribe brier bries brigs brims brink briny broil brood broth brows brunt brute bucks buddy
budge buffs buggy bugle bulbs bulge bulks bulky bulls bully bumps bumpy bungs bunks bunny bunts
buoys burgs burka burls burly burns burnt burps burro burrs buses bushy busts busty butch butte
butts buxom buyer bylaw byres bytes byway cabal cabby cacao cache cacti caddy cadet cadge cadre
cafes caged cages cagey cairn caked cakes calks calls calms calve calyx cameo camps campy caned
canes canny canon canto cants caped caper capes
capon capos carat carbs cards cared carer cares caret
carny carob carol carps carts cased cases casks caste casts cater catty caved caves cawed cease
cedar ceded cedes cello cells celts cents certs
chads chafe chaff chais champ chant chaps chard chars
chary chasm chats cheep chefs chews chewy chide chili chimp china chins chips chits chive chock
choke chomp chops chord chore chows chuck chugs
chump chums chunk churl churn chute cigar cilia cinch
circa cists cited cites civet civic civil clack clams clang clank clans claps claws clays cleat
clefs cleft clime clink clips clods clogs clone clops clots clout clove cloys clubs cluck clued
clues clump clung clunk coals coati coats cobra cocky codas codec coded coder codes codex
codon coeds coifs coils coins cokes colas colds colic
colon color colts comas combo combs comes comfy comic
comma comps conch condo coned cones coney conga
conic conks cooed cooks cools coops coots coped copes
copse cords cored cores corgi corks corky corns corny corps costs cotes cough coupe coups coven
coves covet covey cowed cowls coxae coxed coxes coyer
coyly coypu crabs crags cramp crams crank crape crass
crave craze credo creed creel creme crepe crept cress crews cribs crick cried crier cries crimp
croak crock croft crone crony crook croon crops croup crows crude cruds crypt cubby cubed cubes
cubic cubit cuffs cuing culls cults cumin curbs curds cured cures curia curio curls curry curse
curvy cushy cusps cuter cutie cyans cyber cynic cysts czars daces dacha daddy daffy dales dally
dames damns damps dandy dared dares darks darns
darts dated dates datum daubs daunt dawns dazed dazes
deals dealt deans dears deary death debar debit debts debug debut decaf decal decks decor decos
decoy decry deeds deems deeps defer defog deice deify deign deity delis dells delve demon demos
demur denim dents depot derby desks deter deuce devil dhows dials diced dicer dices dicey dicta
diets digit dills dilly dimer dimes dimly dinar
dined dines dingo dings dingy dinky dints diode dippy
direr dirge dirks disco discs dishy disks ditsy ditto ditty ditzy divan divas dived diver dives
divot divvy docks dodgy dodos doers doffs doges doggy dogma doily doing dojos doled doles dolls
dolly dolor dolts domed domes donor donut dooms
doors doped dopes dopey dorks dorky dorms dosas dosed
doses doted dotes dotty douse doves dowdy dowel downs downy dowry dowse doyen dozed dozer dozes
drabs drags drake drama drams drape drawl drawn draws drays dread drear dregs dreys dried drier
dries drily drips droid droll drone drool droop drops dross drubs drugs druid drums drunk drupe
dryad dryer dryly duals ducal ducat duchy ducks
ducky ducts dudes duels duets duffs duked dukes dulls dully
dummy dumps dumpy dunce dunes dungs dunks duped dupes duple dusks dusky dusts duvet dwarf dweeb
dwell dwelt dyads dyers dying dynes eared earls earns eased easel eases easts eater eaves ebbed
ebony eclat ecrus edged edger edges edict edify edits educe egged egret eider eject eking
eland elate elegy elfin elide elope elude elven elves email embed ember emcee emery emirs emits
emoji emote enact ended endow endue enema ennui enrol ensue envoy epees epics epoch epoxy equip
erect erode erred ester ether ethic ethos etude euros evens evict evils evoke ewers exalt exams
excel exert exile exits expat expel expos extol exude exult eying eyrie faced faces facet facts
faded fades faery fails fairs faked faker fakes fakir falls famed fames fangs farad farce fared
fares farms fasts fated fates fatty fauna fauns favor fawns faxed faxes fazed fazes fears feats
fecal feeds feels feign feint fella fells felon
felts femme femur fends feral ferns fetal fetas feted
fetes fetid fetus feuds fewer feyer fezes fiats fiber
fibre fiefs fiend fiery fifes filch filed filer files
filet fills filly films filmy filth finch finds fined finer fines finis finks finny fired fires
firms firth fishy fists fitly fiver fives fixed fixer fixes fizzy fjord flabs flack flags flail
flair flake flaks flaky flank flans flaps flare
flats flaws flays fleas fleck flees flick flied flier
flies flint flips flirt flits floes flogs flops flora floss flout flown flows flubs flues fluff
fluid fluke flume flung flunk flyer foals foams foamy focal foils foist folds folio folks folly
fonts foods fools foots footy foray fords forgo forks forms forte forth forts forum fouls fount
fours fowls foxed foxes foyer frail franc frank freak freed freer frees frets friar fried fries
frill frisk frizz frock frogs frond froth frump fryer fuels fugal fugue fumed fumes funds fungi
funks funky furls furor furry furze fused fusee fuses fussy fusty futon gabby gable gaffe gaffs
gaily gains gaits galas gales galls gamed gamer games gamey gamma gamut gangs gaols gaped gapes
garbs gases gasps gassy gated gates gator gaudy gauge gaunt gauze gauzy gavel gawks gawky gawps
gayer gayly gazed gazes gears gecko geeks geeky gelds genes genii genre gents genus geode germs
ghoul gibed gibes giddy gifts gilds gills gilts gimme girds girls girly girth gists giver gives
gizmo glade gland glaze glean glees glens glint
gloat globs gloms gloom gloop gloss glows glued glues
gluey gluts glyph gnarl gnash gnats gnaws gnome goads goals goats godly goers going golds golem
golfs golly gonad goner gongs gonna gonzo goods
goody gooey goofs goofy goons goops goopy gored gores
gorge gorse goths gotta gouge gourd gouts gouty
gowns grabs grads graft grail gramp grams grans grays
grebe greys grids grime grimy grins gripe grips
grist grits groat grogs groin groks groom grope gross
grout grows grubs gruel gruff grump grunt guano guava gucks guild guile guilt guise gulch gulfs
gulls gully gulps gumbo gummy gunks gunky guppy gurus gushy gusto gusts gusty gutsy gutty guyed
gyres gyros hacks haiku hails hairs hairy hakes haled haler hales hallo halls halon halos halts
halve hammy hands handy hangs hanks hanky haply hared harem hares harks harms harps harpy harry
harts hasps haste hated hater hates hauls haven havoc hawed hawks hayed hazed hazel hazes heads
heady heals heaps hears heath heats heave hecks heeds heels hefts hefty heirs heist helix hells
helms helps hemps hence henna herbs herds hertz hewed hewer hexed hexes hicks hides highs
hiked hiker hikes hills hilly hilts hinds hinny hints hippo hippy hired hires hitch hived hives
hoard hoary hobos hocks hogan hokey hokum holds
holed holes holey holly holts homed homer homes homey
honed hones honks honor hooch hoods hooey hoofs hooks hooky hoops hoots hoped hopes horde horns
horsy hosed hoses hosts hotly hours hovel howdy
howls hubby huffs huffy huger hulas hulks hullo hulls
humid humor humph humps humus hunch hunks hunky
hunts hurls hurts husks husky hutch hydra hyena hying
hymns hyped hyper hypes iambs icier icily icing icons ideas idiom idiot idled idler idles idols
idyll idyls iliac iller imago imams imbue imped impel imply inane inapt inbox incur index indie
inept inert infer infix infra ingot inked inkle inlay input inset inter intro inure ionic iotas
irate iring irked irons isled isles islet itchy
items ivies jabot jacks jaded jades jails jambs jammy
japed japes jaunt javas jawed jazzy jeeps jeers jells jerks jerky jests jetty jibed jibes jiffy
jihad jilts jinns jived jives jocks joins joist
joked joker jokes jokey jolts joule joust jowls jowly
joyed judos juked jukes julep jumbo jumps jumpy junco
junks junky junta juror jutes kabob kales kanji kapok
kappa kaput karat karma karst kazoo kebab keels keens
keeps kelps kepis kerbs ketch keyed khaki khans kicks
kiddo kills kilns kilos kilts kinda kinds kings kinks kinky kiosk kited kites kiths kitty kiwis
knack knaps knars knave kneed knees knell knelt knits knobs knoll knots knows koans kolas kooks
kooky krill krona krone kudos kudzu labor laced laces lacey lacks laded laden lades lager laird
lairs laity lakes lamas lambs lamed lamer lames lamps lands lanes lanky lapel lapse larch lards
lardy largo larks larva lased lases lasso lasts latex lathe
laths latte lauds lavas laved laves lawns laxer laxly
lazed lazes leach leads leafs leafy leaks leaky leans leant leaps leapt leash ledge leech leeks
leers leery lefts lefty leggy legit lemma lemur lends leper letup levee liars libel licks liege
liens lifer lifts liked liken likes lilac lilts limbo limbs limed limes limns limos limps
lined liner lines lingo lings links linos lints linty lions lipid lippy liras lisle lisps lists
liter lithe litre lived liven lives livid loach
loads loafs loams loamy loans loath lobby lobed lobes lochs
locks locos locus lodes loess lofts lofty loges logic login logon logos loins lolls loner longs
looks looms loons loony loops loopy loots loped lopes lords lores loris lorry loser loses lossy
lotto lotus lough loupe louse lousy louts loved
lover loves lowed lowly luaus lubed lubes lucid lucks
lucre luffs luges lulls lumen lumps lumpy lunar lunge lungs lupin lupus lurch lured lures lurid
lurks lusts lusty lutes lycra lying lymph lyres lyric macaw maces macho macro madam madly mafia
mages magma maids mails maims mains maize maker
makes males malls malts malty mamas mamba mambo mamma maned
manes mange mango mangy mania manic manky manly manna manse manta mares marks marts masks mason
massy masts mated mater mates matey maths matte
mauls mauve maven maxed maxes maxim maxis mayos mazes meads meals
mealy means meany meats meaty mecca media medic meets melds melee melts memes memos mends menus
meows merer meres merit mesas meshy meted metes
metre metro mewed mewls mezzo micas micro middy midge
midst miens miffs might miked mikes miles milks milky
mills mimed mimes mimic mince minds mined miner mines
minim minis minks mints minty minus mired mires mirth miser misos mists miter mites mitre mitts
mixed mixer mixes mixup moans moats mocha mocks modal modem modes moggy mogul mojos molar molds
moldy moles molls molly molts momma mommy monks
monos mooch moods moody mooed moons moony moors moots
moped mopes mopey moray morel mores morns moron morph mosey mossy motes motet moths mothy motif
motto mould moult mourn mousy moved mover moves mowed mower moxie mucks mucky mucus muffs mufti
muggy mulch mules mulls mummy mumps murks murky
mused muses mushy musks musky musts musty muted muter
mutes mutts muzzy myrrh myths naans nabob nacho nacre
nadir naiad nails naked named names nanas nanny napes
nappy narcs nasal nasty natal natch natty naval navel naves navvy neaps nears neath necks needs
needy neigh neons nerds nerdy nervy nests newer newly newsy newts nexus nicer niche nicks niece
nifty nimbi nines ninja ninny nippy niter nitre nitro
nitty nixed nixes nobly nodal nodes noels nohow noirs nomad
nooks noons noose norms nosed noses nosey
notch notes nouns novae novas nubby nudes nuked nukes
nulls numbs nutty nylon nymph oaken oared oases
oasis oaten oaths obese obeys oboes ocher ochre octal
octet odder oddly odium odors odour offal ogees
ogled ogles ogres oiled oiler oinks okapi okays okras
olden older oldie oleos ombre omega omens omits
onset oohed oomph oozed oozes opals opens opine opium
opted optic orals orate orcas oriel osier ounce ousts outdo outed outgo outre outta ouzos ovals
ovary ovate ovens overs overt ovine ovoid ovule
owing owlet owned oxbow oxide ozone paced pacer paces
pacey packs pacts paddy padre paean pagan paged pager pages pails pains pairs paled paler pales
palls pally palms palmy palsy panes pangs pants papal papas pappy pared pares parka parks parry
parse parts pasha pasts pasty pater pates paths
patio patsy patty paved paves pawed pawns payee payer
peaks peaky peals pears peats peaty pecks peeks peels peeps peers peeve pekoe pelts penal pence
pends penne peons peony peppy peril perks perky perms pesky pesos pesto pests petit petty phial
phony phyla picas picks picky picot piers piety
piggy piked pikes pilaf piled piles pills pined pines
piney pings pinks pinky pinto pints pinup pious piped piper pipes pipit pique piste pitas piths
pithy piton pivot pixel pixie plaid plait plans
plasm plats plays pleas plebe plied plies plink plods
plonk plops plots plows ploys plugs plumb plume
plums plunk plush pocks podgy podia poems poesy poets
poise poked poker pokes pokey polar poled poles polio
polka polls polos polyp polys pomps ponds pongs pooch pooed poohs
pools poops popes poppy pored pores porky ports posed poser poses posit posse posts potty pours
pouts pouty poxes prams prank prate prays preen preps preys pricy pried pries prigs primo
primp prink prion prior prise privy prods profs prole promo proms prone prong props prose prosy
prows proxy prude psalm pshaw psych pucks pudgy puffs puffy puked pukes pukka pulls pulps pulpy
pumas pumps punks punny punts pupae pupal pupas puree purer purge purls purrs pushy putts putty
pygmy pying pylon pyres quads quaff quail qualm quark quart quash quasi quays quell query
queue quids quiff quill quint quips quire quirk quirt quits quoit quoth rabbi rabid raced racer
races racks radii radix radon raffs rafts ragas
raged rages raids rails rains rajah rajas raked rakes
rally ramen ramps rands randy rangy ranks rants rarer rasps raspy rated rater rates raths ratio
ratty raved ravel raves rawer rayon razed razes
razor reads reals reams reaps rearm rears rebar rebid
rebus rebut recap recon recto recur recut redid
redly redos redox redux reeds reedy reefs reeks reels
refer refit refry rehab reign reins relet relic relit remap remit remix renal rends rents repay
repel repos repot reran rerun resat reset resew resin
resit resow rests retch retie retro retry reuse revel
revue rheas rheum rhino rhyme ribby riced ricer rices ricks rides rifer riffs rifle rifts rigor
riled riles rills rimed rimes rinds rings rinks riots ripen riper risen riser rises risks rites
ritzy riven rivet roach roads roams roans roars robed robes rocks rodeo rogue roils roles rolls
roman romps roofs rooks rooms roomy roost roots roped
ropes ropey roses rosin rotas rotes rotis rotor roues rouge
rouse routs roved rover roves rowan rowdy rowed rower rubes ruble rucks ruddy ruder ruffs rugby
ruing ruins ruled rules rumba rummy rumor rumps runes rungs runic runny runts runup rupee ruses
rusks rusts rutty saber sable sabre sacks sacra sadly
safer safes sagas sager sages saggy sagos sails saint
sakes sales sally salon salsa salts salve salvo samba sands saner sappy saris sassy sated sates
satin satyr saucy sauna saute saved saver saves
savoy savvy sawed saxes scabs scald scalp scaly scamp
scams scans scant scarp scars scary scats scion scoff scoot scope scorn scour scowl scows scram
scrap scree scrim scrip scrum scuba scuds scuff scull scums seals seams seamy sears seats sects
sedan sedge seeds seedy seeks seems seeps seers
segue sells semis sends senor sepal sepia septa
serfs serge serif serum servo setae setup sever sewed
sewer sexes shack shads shady shaft shahs shaky
shale shalt shams shank shard shawl shaws sheaf shear sheds sheen sheer sheik shied shier shies
shill shims shins ships shire shirk shivs shlep
shoal shoed shoes shoos shops shorn shots shown shows
showy shred shrew shuck shuns shunt shush shuts
shyer shyly sided sides sidle siege sieve sifts sighs
sigil sigma signs silks silky sills silos silts silty sines sinew singe sings sinks sinus sired
sires sisal sitar sited sites sixes sized sizes skein skews skids skied skier skies skiff
skimp skims skink skins skint skips skirl skits skive skulk skunk slabs slack slags slain slake
slams slang slaps slash slats slave slaws slays
sleds sleet slews slier slily slime slims slimy sling
slink slips slits slobs sloes slogs sloop slops slosh sloth slots slows slugs slump slums slung
slunk slurp slurs slush slyer slyly smack smear
smelt smirk smite smith smock smogs smoky smote smuts
snafu snags snaky snaps snarf snark snarl sneer snide snipe snips snits snobs snoop snoot snort
snots snows snubs snuck snuff soaks soaps soapy soars sober socks sodas sofas softy soggy soils
soled soles solos somas sonar songs sonic sonny
sooth soots sooty soppy sorer sores sorta sorts sough
souls soups soupy sours souse sowed soyas spake spams spank spans spars spasm spate spats spawn
spays speck specs spelt spews spied spiel spies spike spiky spilt spins spiny spire spite spits
spivs splat splay spoof spook spool spoor spore spots spout sprat spree sprig spuds spume spumy
spurn spurs spurt squab squat squib stabs stags stagy staid stalk stank stark stars stash
stats stave stays stead steed stein stems stent steps stews sties stile stilt stink stint stirs
stoat stoic stoke stoma stony stoop stops stork stout stows strap stray strep strew strip strop
strum strut stubs studs stung stunk stuns stunt stupa styes styli suave sucks sudsy suets suing
suits sulfa sulks sulky sully sumac sumps sunup supra surer surfs surly sushi swabs swags swain
swale swami swank swans swaps sward swash swath swats sways swede swigs swill swims swine swipe
swish swoon swore sworn swung sylph synch syncs
synod synth tabby tabla taboo tabor tabus tachs tacit tacks
tacky tacos tacts taffy taiga tails taint taker takes talcs tales talks talky tally talon talus
tamed tamer tames tamps tango tangs tangy tanks taped taper tapes tapir tardy tared tares tarns
taros tarot tarps tarry tarsi tarts tarty taser
tasks tater tatty taunt taupe tawny taxed taxes taxis
taxon teaks teals teams tears teary teats techs techy
teddy teems teens teeny telex tells telly tempi tempo
temps tempt tends tenet tenon tenor tents tepee tepid terms terns terra terry terse tesla tests
testy texts thane thaws theft theta thigh thine thins thong throe thrum thuds thugs thump thyme
tiara tibia ticks tided tides tiers tiffs tikes
tikis tilde tiled tiler tiles tills tilts timed timer
times tines tinge tings tinny tints tipsy tires titan titer tithe tizzy toads toady toddy toffs
tofus togas toils tokes tolls tombs tomes tonal toned toner tones tongs tonic tonne tools toots
topaz topes toque toric torso torte torts torus toted totem totes tours touts towed towns toxic
toxin toyed tract trait tramp trams traps trash trawl trays treed trees treks tress treys triad
trice tried trier tries trike trill trims trios tripe trips trite troll tromp troop trope troth
trots trove truce trued truer trues trugs trump truss tryst tsars tubal tubas tubby tubed tuber
tubes tucks tufas tufts tulle tummy tumor tunas tuned tuner tunes tunic tuple turbo turfs turfy
turns tusks tutti tutus tuxes twain twang tweak tweed tweet twerp twigs twill twine twins twits
twixt tying tykes typed types typos tyres tyros tzars udder ulcer ulnae ulnar ulnas ultra umbel
umber umbra umped unarm unary unbar unbox uncap
uncut undid undos undue unfed unfit unfix unhip unify
units unity unlit unman unmet unpeg unpin unsay
unset unwed unzip upend upped ureas urged urges urine
usage users usher using usurp usury uteri utile utter
uvula vagus vales valet valor vamps vanes vaped vapes
vapid vapor vases vaunt veals veeps veers vegan veils
veins veiny velds veldt venae venal vends venom vents
venue verbs verge verso verve vests vetch vexed
vexes vials viand vibed vibes vicar vices views vigil
vigor viler vines vinyl viola viols viper viral vireo
virus visas vises visor vista vitae vivas vixen vlogs
vocal vodka vogue voids voila voile voles volts vomit voted voter votes vouch vowed vying wacko
wacky waded wader wades wadis wafts waged wager wages waifs wails waits waive waked waken wakes
wales walks walls waltz wands waned wanes wanly wanna wants wards wares warms warns warps warts
warty washy wasps watts waved waver waves waxed waxen waxes weals weans wears weary wedge weeds
weedy weeks weeny weeps weepy weest wefts weirs
welds wells welts wends wests wetly whack whams wharf
whelk whelp whets wheys whiff whims whine whiny
whips whirl whirs whist whits whomp whoop whops whorl
whoso wicks widen wider wides wield wifey wiggy
wight wikis wilds wiled wiles wills wilts wimps wimpy wince
winch winds wined wines wings winks winos wiped wiper wipes wired wires wised wiser wises wisps
wispy wives wolds wolfs wombs wonks wonky woods
woody wooed wooer woofs wools wooly woozy words wordy
works worms wormy worts wowed wrack wraps wrath
wrens wrest wrier wring writs wroth wrung wryly xenon
xylem yahoo yanks yappy yards yarns yawed yawls
yawns yawps yeahs years yells yelps yeses yetis yikes yodel
yogas yogis yoked yokel yokes yolks yours yowls
yuans yucca yucks yucky yules yummy yuppy yurts zebus zeros
zests zesty zetas zilch zincs zings zingy zippy zloty zonal zoned zones zooms

aahing abacus abased abases abated abates abbeys abbots abduct abhors abided abides abject ablaze
ablest aboard abodes aborts abound abrade abroad abrupt absorb absurd abused abuser abuses
acacia accede accord accost accrue accuse acetic
achier aching acidic acorns acquit acting actors acuity
acumen adages adapts addend adders addict adding
addled addles adduce adepts adhere adieus adieux adjoin
adjure adjust admins admits adobes adopts adored adores adorns adrift adroit adults advent adverb
advert aerate aerial aeries affair affect affirm
affray afield aflame afloat afresh agates agaves ageing
ageism ageist agency agents aghast agorae agoras agreed
agrees aiding ailing aiming aiolis airbag airbed airier airily
airing airman airmen airway aisles alarms albeit albino albums alcove alders alerts alibis aliens
alight aligns alkali allays allege alleys allied allies allots allows alloys allude allure alohas
alpaca alphas alpine altars alters alumna alumni
amazed amazes amazon ambers ambled ambles ambush amends
amidst amigos aminos amoeba amoral amours ampere
amping amulet amused amuses analog anemia anemic angels
angers angina angled angler angles angora angsts animes animus anions anises ankles anklet annals
anneal annoys annual annuls anodes anoint anomie anorak antics anting antler anvils anyhow anyway
aortas apathy apexes aphids apiary apices apiece
aplomb apogee appall appals append apples applet aprons aptest
arable arbors arbour arcane arched archer arches archly arcing ardent ardors ardour arenas argent
argons argots argued arguer argues argyle aright arisen arises armada armful armies arming armlet
armors armory armour armpit arnica aromas arouse arrant arrays arrear arrows arsons artery artful
artier ascent ascots ashcan ashier ashlar ashram asides
askant asking aslant aspens aspics aspire assail assays
assent assert assess assets assign assize assort assume assure astern asters asthma astral astray
astute asylum ataxia atolls atomic atonal atoned
atones atrium attain attars attest attics attire attune
auburn audios audits augers augurs augury august auntie aurora autism auxins avails avatar avenge
averse averts avians aviary avider avidly avocet avoids avowal avowed awaits awakes awards aweigh
awhile awning awoken axioms azalea azures baaing
babble babied babies baboon backed backer bacons
baddie badged badges baffle bagels bagful bagged bagger bailed bailer bailey bairns baited baizes
bakers baking balded balder baleen baling balked ballad balled ballot balsam balsas banded banged
banger bangle banish banjos banked banned bantam banter banyan baobab barbed barded barest barged
barges baring barium barked barman barmen barons barony barque barred barren barrio barrow barter
basalt basely basest bashed bashes basics basils basing basins basked basses basset basted bastes
bathed bathes batiks bating batons batted batten batter bauble bawled baying bayous bazaar beachy
beaded beadle beagle beaked beamed beaned beanie beards bearer
beasts beaten beater beauts beckon bedbug bedded bedeck
bedlam bedpan beefed beeped beeper beeves befall
befell befits befogs befoul begets beggar begged begins begone
behalf behead beheld behest behold beiges beings
belays belfry belied belies belled belles bellow belted
beluga bemoan bemuse bender benign benumb berate
bereft berets berths beryls beseem besets besots bested
bestir bestow betake betels betide betook betray betted
bettor bevels bevies bewail bezels biased biases bibbed
bibles biceps bicker bidden bidder bidets biding biffed bigamy bigger bights bigots bigwig bikers
biking bikini bilged bilges bilked billed billet billow binary binder binged binges bingos binned
biomes bionic biopsy biotas biotic bipeds birded
birder birdie births bisect bishop bisons bisque bistro
biting bitmap bitten blacks bladed blades blamed
blames blanch blanks blared blares blasts blazed blazes
blazon bleach bleary bleats bleeds bleeps blench blends blight blimps blinds blinks blithe bloats
blocks blokes blonde blonds bloods bloody blooms blotch blower blowsy blowup bluest bluesy bluffs
bluing bluish blunts blurbs blurry blurts boards boasts boated boater bobbed bobbin bobble bobcat
bodega bodice bodies bodily boding bodkin boffin bogeys bogged boggle bogies boiled boiler bolder
boldly bolero bolted bombed bomber bonbon bonded
bongos bonier boning bonito bonked bonnie bonsai boogie
booing booked bookie boomed boomer boosts booted bootee booths bootie boozed boozer boozes bopped
boreal borers boring borzoi bosoms bossed bosses
bosuns botany botfly boughs bought bouncy bounds bounty
bovine bowels bowers bowing bowled bowler bowman
bowmen boxcar boxers boxier boxing boyish braced bracer
braces bracts braids brains brainy braise braked brakes brands brandy brassy bratty braved braver
braves bravos brawls brawns brawny brayed brazen breach breads breaks breams breast breech breeds
breezy brewed brewer briars bribed bribes bricks bridal brides bridle briefs briers brined briner
brines brings brinks broach brogue broils broker bronco brooch broods broody brooks brooms broths
browns browse bruise brunch brunet brunts brushy brutal brutes bubbly bucked budded budged budges
buffed buffer buffet bugged bugled bugler bugles builds bulbul bulged bulges bulked bulled bullet
bumble bummed bummer bumped bumper bunged bungee bungle bunion bunked bunker bunsen bunted buoyed
bureau burgle burial buried buries burkas burlap burley burned burner burped burred burros bursar
bursts busboy bushed bushel bushes busied busier busies
busily busker bussed busses busted buster bustle butane
butted buttes buyers buying buyout buzzed buzzer buzzes bygone bylaws byline bypass byways byword
cabals cabana cabbed cabbie cabins cabled cables cacaos cached caches cachet cackle caddie caddis
cadets cadged cadger cadges cadres caftan cagier cagily caging caiman cairns cajole caking calico
calked called caller callow callus calmed calmer calmly calved calves camber camels cameos camped
campus canals canape canard canary cancan cancel cancer candid candor canine caning canker canned
canner cannot canoed canoes canons canopy canted canter cantor cantos capers capful capons capped
capper captor carafe carats carboy carded careen
carers caress carets cargos carhop caries caring carnal
carobs carols carpal carped carpel carrel carted cartel carter carved carver carves casaba casein
cashed cashes cashew casing casino casket cassia
caster castes castor catchy caters catgut catkin catnap
catnip catsup caucus caudal causal caused causes caveat caviar caving cavity cavort cawing cayman
ceased ceases cedars ceding celiac cellos censer censor census centre cerise cesium chafed chafes
chaffs chains chairs chaise chalet chalks chalky champs chancy chants chanty chards charms charry
charts chased chaser chases chasms chaste chatty cheats checks cheeks cheeky cheeps cheers cheery
cheesy cheque cherub chests chesty chewed chewer chicks chicle chided chides chiefs chilis chilli
chills chilly chimed chimes chimps chinas chintz chirps chirpy chitin chives chocks choirs choked
choker chokes choler chomps choosy choppy choral chords chorea chores chowed chroma chrome chubby
chucks chummy chumps chunks chunky church churls churns chuted chutes cicada ciders cigars cilium
cinder cipher cirque cirrus cities citing citric citron civets civics clacks claims clammy clamor
clamps clangs clanks claret clasps classy clause clawed clayey cleans clears cleats cleave clefts
clench clergy cleric clerks cliche clicks cliffs climbs climes clinch clings clingy clinic clinks
clique cloaca cloaks cloche clocks cloned clones closed closer closes clothe cloths clouds cloudy
clouts cloven cloves clowns cloyed clucks cluing clumps clumpy clunks clunky clutch coaled coarse
coasts coated coater coatis coaxed coaxer coaxes cobalt cobble cobras cobweb coccyx cocked cockle
cocoas cocoon coddle codecs coders codger codify
coding codons coerce coeval coffer coffin cogent cognac
cohere cohort coifed coiled coined coiner coital colder coldly coleus colics collie colons colors
colour combed comber combos comely comets comfit
comics coming commas commit comped compel comply concur
condor condos coneys confer congas conger conics
coning conked conker conned consul convex convey convoy
cooing cooked cooker cooled cooler coolly cooped cooper copied copier copies coping copped copses
copter corals corbel corded cordon corgis coring corked corker cornea corned cornet corona corpse
corpus corral corset cortex cosier cosies cosily cosine
cosmos cosset costar costed costly cotter cougar coughs
coulee counts coupes coupon courts covens covers covert
covets coveys cowboy cowing cowled cowpox cowrie coxing
coyest coyote coypus cozier cozies cozily crabby
cracks crafts crafty craggy cramps craned cranes cranks
cranky cranny crapes crated crates craved craven craves crawls crawly crazed crazes creaks creaky
creams creamy crease creche credos creeds creeks creels creeps creepy cremes creole crepes crests
crewed crewel cricks criers crimes crimps cringe
crises crisis crisps crispy critic croaks croaky crocks
crocus crofts crones crooks croons crotch croups
croupy crowds crowed crowns cruddy cruder crudes crumbs
crumby crummy crusts crusty crutch cruxes crying
crypts cubics cubing cubism cubist cubits cuboid cuckoo
cuddle cuddly cudgel cuffed culled cumins cupful cupola cupped curacy curare curate curbed curdle
curfew curias curing curios curled curler curlew cursed curses cursor curter curtly curtsy curved
curves cussed cusses cutest cutesy cuties cutler cutlet cutoff cutout cutter cyborg cycled cycles
cyclic cygnet cymbal cynics cypher cystic dabbed dabble dachas dactyl daemon dafter dahlia dainty
daises damask dammed damned damped dampen damper damply damsel damson danced dances dander dandle
dangle danker dapper dapple daring darken darker darkly darned darner darted darter dashed dasher
dashes dating dative datums daubed dauber daunts dawdle
dawned daybed dazing dazzle deacon deaden deader deadly
deafen deafer dearer dearie dearly dearth deaths
debark debars debase debits debris debtor debugs debunk
debuts decafs decals decamp decant decays deceit
decked decode decors decoys decree deduct deeded deemed
deepen deeper deeply deface defame defect defers
defied defies defile defogs deform defray defter deftly
defuse deiced deices deigns deject delays delete deltas delude deluge deluxe delved delves demean
demise demoed demons demote demure demurs denial denied denier denies denims denote denser dented
dentin denude depict deploy deport depose depots depths depute deputy derail deride derive dermal
dermis descry desist despot detach detain deters detest detour deuced deuces devils devise devoid
devote devout dewier dewlap dharma diadem dialed dialer dialog diaper diatom dibble dicers dicier
dicing dicker dictum diddle diesel dieted dieter differ digest digger digits dilate dilute dimers
dimmed dimmer dimple dimwit dinars diners dinged
dinghy dingle dingos dining dinned diodes dipole dipped dipper
direly direst dirges dirked dirndl disarm disbar discos discus dished dishes dismal dismay disown
dispel dissed disses distal distil disuse dither dittos divans divers divert divest diving divots
docent docile docked docker docket dodder doddle dodged
dodger dodges dodoes doffed dogged doggie dogmas doings
doling dolled dollop dolmen dolors doming domino
donjon donned donors donuts doodad doodle doomed dopier
doping dorado dories dormer dorsal dosage dosing dotage dotard doting dotted doubly doubts doughs
doughy dourer dourly doused douses dowels downed downer dowsed dowser dowses doyens dozens dozers
dozier dozing drably drafts drafty drains drakes dramas draped draper drapes drawee drawls dreads
dreams dreamt dreamy dreary dredge drench dressy driers driest drifts drills drinks drippy drivel
driven drives drogue droids droned drones drools
droops droopy dropsy drover droves drowns drowse drowsy
drudge druids drunks drupes dryads dryers drying
dually dubbed dubbin ducats ducked ducted dueled duenna
duffel duffer dugong dugout duking dulcet dulled
duller dumber dumbly dumped dumper dunces dunked dunned
duping duplex duress dusted duster duties duvets dwarfs dweebs dwells dyadic dybbuk dyeing dynamo
eagles earful earner earths earthy earwax earwig easels easier easing easter eaters eatery eating
ebbing echoed echoes eclair eclats eczema eddied
eddies edgers edgier edgily edging edible edicts edited
educed educes eerier eerily efface effete effigy efflux eggcup egging eggnog egoism egoist egress
egrets eiders eighth eights ejects elands elapse elated elates elbows elders eldest elects elicit
elided elides elites elixir eloped elopes eluded eluder eludes elvish emails embalm embeds embers
emblem embody emboss embryo emceed emcees emetic emigre emojis emoted emotes enacts enamel
enamor encamp encase encode encore endear ending endive endows endued endues enemas enfold engage
engulf enigma enjoin enjoys enlace enlist enmesh enmity enrage enrich enroll enrols ensign ensued
ensues entail enters entice entity entomb entrap entree envied envier envies envoys enzyme equate
equine equips equity erased eraser erases erects ermine eroded erodes errant errata erring errors
ersatz erupts eschew escort escrow espial espies
esprit essays esteem esters etched etcher etches ethane
ethers ethics ethnic etudes eulogy eunuch eureka evaded evader evades evened evenly events evicts
evilly evince evoked evokes evolve exacts exalts
excels excess excise exempt exerts exeunt exhort exhume
exiled exiles exists exited exodus exotic expats expels expend expire expiry expose extant extend
extent extols extort extras exuded exudes exults eyeful eyeing eyelet eyelid eyries fabled fables
facade facets facial facile facing fading faerie failed faints fairer fairly faiths fajita fakers
faking fakirs fallen fallow falser falter famine
faming famish fandom fanged fanned farads farces faring farmed fasted
faster fathom fating fatted fatten fatter faults faulty
faunae faunal faunas favors favour fawned faxing fazing
fealty feared feasts fecund fedora feeble feebly feeder feeler feigns feints feisty fellas felled
felons felony felted femmes femora femurs fenced fencer
fences fended fennel ferals ferric fervid fervor fescue fesses fester
feting fetish fetter fettle feudal feuded fevers
fewest feyest fezzes fiance fiasco fibbed fibber fibers
fibres fibril fibula fickle fidget fields fiends fiesta fifths fights filers filets filial filing
filled filler fillet fillip filmed filths filthy finals finder finely finery finest finial
fining finite finned firing firmed firmer firmly firsts firths fiscal fished fisher fishes fisted
fitful fitted fitter fivers fixate fixers fixing
fixity fizzed fizzes fizzle fjords flabby flacks flacon
flagon flails flairs flaked flakes flambe flamed flames flange flanks flared flares flashy flasks
flatly flaunt flawed flaxen flaxes flayed flecks fledge fleece fleecy fleets fleshy flexed flexes
flicks fliers flimsy flinch flings flints flinty flirts flirty floats flocks floods floors
floppy florae floras floret florid florin flossy
flours flouts flowed fluffs fluffy fluids fluked flukes flumes
flunks flunky flurry fluted flutes fluxes flyers flying
flyway foaled foamed fobbed focals fodder fogged fogies
foible foiled foists folded folios folksy foment fonder fondle fondly fondue fooled footed footer
forage forays forbad forbid forced forces forded forego forged forger forges forgot forked format
formed former fortes forums fought fouled fouler foully founds founts fowler foxier foxing foyers
fracas framed framer frames francs franks frappe frauds freaks freaky freely freest frenzy fresco
friars friary frieze frigid frills frilly frisks frisky frizzy frocks frolic fronds fronts frosts
frosty froths frothy frowns frowzy frugal fruits fruity frumps frumpy fryers frying fuddle fudged
fudges fueled fugues fulfil fuller fumble fuming funded funder fungal fungus funnel furies furled
furore furors furred furrow fusees fusing fusion fussed
fusses futile futons fuzzes gabbed gabble gabled gables
gadded gaffed gaffer gaffes gagged gaggle gaiety gained gainer gaiter galena galled galley galoot
galore galosh gambit gamble gambol gamely gamers
gamest gamete gamier gamine gaming gammas gammon gamuts
gander ganged gangly gannet gantry gaoled gaping
gapped garbed garble gargle garish garner garnet garret
garter gasbag gashed gashes gasket gasped gassed
gasses gateau gating gators gauche gaucho gauged gauges
gauzes gavels gawked gawped gayest gazebo gazing
gazump geared geckos geezer geisha gelato gelded gelled
gemmed gender genera genial genies genius genome genres gently gentry geodes getter geyser ghosts
ghouls giants gibber gibbet gibbon gibing giblet gifted gigged giggle giggly gigolo gilded gilder
gimbal gimlet gimmes ginkgo ginned girded girder
girdle girlie girths givers giving gizmos glades gladly
glands glared glares glassy glazed glazes gleams gleans glibly glided glides glints glitch glitzy
gloats globed globes glooms gloomy glossy gloved
gloves glowed glower gluing glumly gluten glyphs gnarls
gnarly gnawed gnomes gnomic goaded goalie goatee
gobble goblet godson goggle goings goiter golems golfed
golfer gonads goners gonged goober goodie goodly
goofed goosed gooses gopher gorged gorges gorgon gorier goring gorses
gossip gothic gotten gouged gouger gouges gourds gowned graced graces graded grader grades grafts
grails grains grainy gramme gramps grands grange
granny grants grapes graphs grasps grassy grated grater
grates gratin gratis graven graver graves grayed grayer grazed grazer grazes greasy greats grebes
greedy greens greets greyed greyer griefs grieve grille grills grimed grimes grimly grinch grinds
griped gripes grippe grisly grists gritty groans groats grocer groggy groins grooms groove groovy
groped groper gropes grotto grotty grouch groups grouse grouts grovel groves grower growls grubby
grudge gruels grumps grumpy grunge grungy grunts guanos guards guavas guests guffaw guided guider
guides guilds guiles guilts guilty guinea guises gulled gullet gulped gulper gumbos gummed gunman
gunmen gunned gunner gurgle gurney gushed gusher gushes gusset gusted gustos gutted gutter guying
guzzle gypsum gyrate habits hacked hacker hackle
haggis haggle haikus hailed hairdo haired halest haling
halite hallos hallow haloed haloes halons halted halter
halved halves hammed handed hander hangar hanged hanger hangup
hanker hankie hansom harass harden harder harems haring harked harken harmed harped harper
harrow hashed hashes hassle hasten hatbox haters
hatful hating hatpin hatred hatted hatter hauled hauler
haunch haunts havens having havocs hawing hawked hawker hawser haying hazard hazels hazier hazily
hazing headed header healed healer heaped hearer hearse hearth hearts hearty heated heaths heaved
heaves heckle hectic hector hedged hedger hedges heeded heehaw heeled hefted heifer heists helium
hellos helmed helped helper hemmed hempen hennas hepcat herbal herded herder hereby herein hereof
heresy hereto hernia heroes heroic heroin herons
hewers hewing hexing heyday hiatus hiccup hickey hiding
higher highly hijack hikers hiking hilled hinder hinged hinges hinted hipped hipper hippie hippos
hiring hissed hisses hither hitter hiving hoagie hoards hoarse hoaxed hoaxer hoaxes hobbit hobble
hobnob hoboes hocked hoeing hogans hogged hoists
holder holdup holier holing holler homage hombre homely
homers homily homing hominy honcho honeys honing honked honker honors honour hooded hoodie hoodoo
hoofed hookah hooked hookup hooped hoopla hoopoe hooray hooted hooter hoover hooves hoping hopped
hopper hordes horned horrid horror horsed horses horsey hosier hosing hosted hostel hotbed hotdog
hotels hotpot hotter hounds hourly housed houses hovels hovers howdah howled howler hubbub hubcap
hubris huddle huffed hugely hugest hugged hugger
hulked hulled hullos humane humans humbly humbug hummed
hummer hummus humors humour humped humphs hunker
hunted hurled hurler hurrah hurray hurtle hushed hushes
husked husker hussar hustle hybrid hydras hyenas hymnal hymned hyphen hyping hyssop iambic ibexes
ibises icebox icecap icicle iciest icings ickier iconic ideals idiocy idioms idiots idlers idlest
idling idylls iffier igloos ignite iguana illest imaged images imagos imbibe imbued imbues immune
immure impair impala impale impart impede impels impend imping impish impose impost impugn impure
impute inborn inbred incant inched inches incise incite incubi incurs indent indict indies
indigo indite induce induct infamy infect infers infest infill infirm inflow influx infuse ingest
ingots inject injury inkier inking inkjet inkpot inlaid inlays inlets inline inmate inmost innate
inning inputs inroad inrush insane inseam insert insets insole instal instar instep instil insult
insure intact intake intent intern inters intone intros intuit inured inures invert invoke inward
iodide iodine ionize ipecac ireful irises irking ironed ironer ironic islets isling isobar isomer
issued issuer issues italic itched itches jabbed jabber jabots jackal jacked jading jagged jailed
jailer jalopy jammed jammer jangle japing jargon jarred jasper jaunts jaunty jawing jazzed jazzes
jeered jejune jelled jerked jerkin jested jetlag jetsam jetted jewels jibbed jibing jicama jigged
jigger jiggle jiggly jihads jilted jinxed jinxes jitney jitter jiving jobbed jobber jocose jocund
jogged jogger joggle joined joiner joints joists jokers joking jolted joshed josher joshes jostle
jotted jotter joules jounce jousts jovial joyful joying joyous judder judged judges jugged juggle
juiced juicer juices jujube juking juleps jumbos
jumped juncos junked junket junkie juntas juries jurist
jurors justly jutted kabobs kaftan kaiser kanjis kaolin kapoks kappas karate karats karmas karsts
kayaks kazoos kebabs keeled keened keener keenly keeper kelpie kelvin kenned keying keypad khakis
kibble kibitz kibosh kicked kicker kidded kidder
kiddie kiddos kidnap killed killer kilted kilter kimchi
kimono kinder kindly kingly kinked kiosks kipped kipper kirsch kismet kissed kisser kisses kiting
kitsch kitted kludge klutzy knacks knaves kneads kneels
knells knifed knifes knives knobby knocks knolls knotty
knower knowns koalas kosher kowtow kraken krills kroner
kronor kudzus labels labial labile labors labour lacier
lacing lacked lackey lactic lacuna laddie ladies lading ladled ladles lagers lagged lairds lambda
lambed lamely lamest lamina laming lammed lanced lancer lances lancet landau landed lander lanker
lapdog lapels lapped lappet lapsed lapses larded larder larger largos lariat larked larvae larval
larvas larynx lasers lashed lashes lasing lasses
lassie lassos lasted lastly lateen latent lathed lather
lathes latter lattes lauded laughs laurel laving lavish lawful lawman lawmen laxest laxity layers
laying layman laymen layoff layout lazier lazily lazing leaded leaden leafed leaked leaned leaner
leaped learns learnt leased leaser leases leaved leaven leaver leaves lecher lector ledger ledges
leered leeway legacy legate legato legged legion legume lemmas lemons lemony lemurs lender lenses
lepers lepton lesion lessee lessen lesser lessor
lethal letups levees levels levers levied levies levity
lewder lewdly liable liaise libels libido lichen licked lidded lieges lifers lifted lifter ligand
ligate lights lignin likens liking lilacs lilies
lilted limbed limber limbos liming limits limned limped
limper limpet limpid limply linage linden lineal linear linens liners lineup lingos lining linked
linker linnet lintel lipase lipids lipped liquor lisped lisper lissom listed litany liters lithic
litmus litres livens livers livery living llamas loaded loader loafed loafer loaned loaner loathe
loaves lobbed lobing locale locals locked lockup locust lodged lodger lodges lofted logged
logger loggia logics logins logjam logons logout
loiter lolled lollop loners longed longer loofah looked
looker lookup loomed looney looped loosed loosen looser looses looted looter loping lopped lopper
loquat lorded lordly losers losing losses lotted
lottos louder loudly loughs loupes loused louses louver louvre
lovers loving lowers lowest lowing lubber lubing lucent lucked luffed lugged lugger lulled lumbar
lumens lummox lumped lunacy lunate lunged lunges
lupine lupins luring lurked lurker lusher lushes lushly
lusted luster lustre luxury lyceum lychee lycras lymphs lynxes lyrics macaws machos macros madame
madams madcap madden madder madman madmen madras mafias maggot magics magmas magpie mahout mailed
mailer maimed maizes majors makers makeup making malady malice malign mallet mallow malted mambas
mambos mammas manges mangle mangos maniac manias mannas manned manors manses mantas mantel mantis
mantra manual manure maples mapped mapper maraca maraud marina marked markup marmot maroon marque
marred marrow marshy marten martin martyr mashed masher mashes masked masker masons masque massed
masses massif masted mastic maters mateys mating matrix matron matted mattes mature matzoh mauled
mauler mauves mavens maxima maxims maxing maybes mayday
mayfly mayhem mayors meager meagre meaner meanie meanly
measly meccas medals meddle medial median medics medlar medley medusa meeker meekly meetup megohm
melded melees melons melted melter memoir menage mended mender menial meowed mercer merely merest
merged merger merges merino merits merlin merlot merman mermen mescal meshed meshes mesial messed
messes metals meteor meters methyl metier meting metres metric metros mettle mewing mewled mezzos
miasma micron micros midair midday midden midges
midrib midsts midway miffed mights mighty mikado miking
milder mildew mildly milieu milked milker milled miller millet mimics miming mimosa minced mincer
minces minded minder miners minima minims mining minion minors minted minter minuet minxes mirage
mirier miring mirths miscue misers misfit mishap mishit mislay misled missal missed misses missus
misted mister misuse miters mitres mixers mixing
mixups mizzen moaned moaner moated mobbed mochas mocked mocker
modals modded models modems modify modish module
modulo moguls mohair moiety molars molded molder molest
molted molten mommas moneys monger monies monody
months mooing mooned moored mooted mopeds moping mopish
mopped moppet morale morals morass morays morbid morels morgue morons morose morphs morrow mortal
mortar mosaic moseys mosque mosses motels motets motifs
motile motive motley motors mottle mottos moulds mouldy
moults mounds mounts mourns moused mouser mouses mousey mousse mouths mouthy movers movies moving
mowers mowing mucked mucous mudded muddle muffed muffle muftis mugged mugger mukluk mulled muller
mullet mumble mummer murals murder murmur muscat mushed musher mushes musics musing musket muskox
muslin mussed musses muster mutant mutate mutely mutest muting mutiny mutton mutual muumuu muzzle
myopia myopic myriad myrrhs myrtle mystic mythic nabbed nabobs nachos nacres nadirs nagged nagger
naiads nailed nailer namely naming napalm napped
nasals nausea navels navies neared nearer neaten neater
nebula necked needed negate neighs nerved nerves nested nester nestle nether netted nettle neural
neuron neuter newbie newest newton niacin nicely nicest nicety niched niches nicked nicker nieces
niggle nights nimbly nimbus ninjas ninths nipped
nipper nipple nitric nitwit nixing nobble nobler nobles
nodded nodule noggin noised noises nomads nonfat nooses norths noshed noshes nosier nosing notary
notate notify noting nougat nought novels novena novice nowise nozzle nuance nubbin nubile nuclei
nudged nudges nudism nudist nudity nugget nuking nulled numbly nuncio nursed nurses nutlet nutmeg
nutria nutted nutter nuzzle nylons nymphs oafish oaring obeyed obeyer oblate oblige oboist obsess
obtuse occult occupy occurs oceans ocelot ochers ochres octane octant octave octavo octets octopi
ocular oddest oddity odious odiums odours oeuvre offals offend offers offish offset ogling ogress
oilcan oilers oilier oiling oilman oilmen oinked
okapis okayed oldest oldies olives omegas omelet
onager oncost onions onrush onsets onside onuses
onward onyxes oodles oohing oolong oozier oozing opaque opened
opener openly operas opiate opined opines opiums oppose optics optima opting opuses oracle orally
orated orates orator orbits ordain ordeal orders organs oriels orient oriole orison ormolu ornate
ornery oryxes osiers osmium osprey ossify ostler others otters ounces ousted ouster outage outbid
outcry outdid outfox outing outlaw outlay outran outrun outset outwit overdo overly ovoids ovules
owlets owners owning oxbows oxcart oxford oxides oxtail ozones pacers pacify pacing packed packer
padded padres paeans paella pagans pagers paging pagoda pained paints paired palest paling palled
pallet pallid pallor palmed palmer paltry pampas pamper panama pandas pander panels panics panned
panted papacy papaya papers papery parers pariah paring parish parity parkas parked parlay
parley parlor parody parole parred parsec parsed parser parses parson parted partly pashas passed
passel passer passes pastas pasted pastes pastor patchy patent paters pathos patina patios patois
patron patted patten patter paunch pauper paused pauses paving pawing pawned pawpaw payday payees
payers paying payoff payola payout peachy peahen peaked pealed pearls pearly pebbly pecans pecked
pectin pedals pedant peddle peeing peeked peeled peeler peeped peeper peered peeved peeves peewee
pegged pekoes pellet pelmet pelted pelvic pelvis
pended penman penmen penned pennes penult penury pepped
pepsin peptic perils perish perked permed perter pertly peruse pester pestle pestos petals petard
petite petrel petrol petted pewter phased phases phenol phenom phials phlegm phloem phobia phobic
phoned phones phoney phonic phooey photon photos phylum physic pianos piazza pickax picked picker
picket pickup picots piddle pidgin pieced piecer
pieces pierce piffle pigged piglet pigpen pigsty piking
pilafs pilers pileup pilfer piling pilots pimple pimply pinata pincer pineal pinged pinier pining
pinion pinked pinker pinkie pinned pinner pintos pinups pipers piping pipits pipped pippin piqued
piques piracy pistes pistil pistol piston pitied
pitier pities pitman pitmen pitons pitted pivots pixels
pixies pizzas placed placer places placid plague plaice plaids plains plaint plaits planar planed
planer planes planks plants plaque plasma plasms plated platen plater plates played player plazas
pleads please plebes pledge plenum pleura plexus
pliant pliers plight plinks plinth plonks plough plover
plowed plucks plucky plugin plumbs plumed plumes plummy plumps plunks plural pluses plushy plying
pocked podded podium poetic pogrom points pointy poised
poises pokers pokeys pokier poking polder policy poling
polios polity polkas polled pollen poller polyps pomade
pomelo pommel pompom poncho ponded ponied ponies pooing
pooled pooped poorer poorly popgun poplar poplin popped popper poring porker porous ported porter
portly posers poseur posher posies posing posits posses possum postal posted potash potent potful
potpie potted potter pounce pounds poured pourer pouted pouter powers powwow prance pranks prated
prater prates prawns prayed preach precis preens prefab prefix prelim premed premix prepay preset
presto pretax prewar preyed priced prices pricey prided prides primal primed primer primes
primly primos primps prinks prints prions priors priory
prised prises prisms prissy privet prized prizes probed
probes probit proles prolix promos prompt prongs pronto proofs propel proses proton proved prover
proves prowls prudes pruned pruner prunes prying psalms pseudo psyche psycho pucker puffed puffer
puking pulled pulley pulped pulpit pulsar pulsed pulses pumice pummel pumped pumper punchy pundit
punier punish punned punnet punted punter pupate pupils pupped pureed purees purely purest purged
purges purify purism purist purity purled purred pursed purser purses pursue purvey pushed pusher
pushes pusses putrid putsch putted putter pylons python quacks quaffs quails quaint quaked quaker
quakes qualms quanta quarks quarry quarto quarts quasar quaver queasy queens quells quench
quests queued queues quiche quiets quiffs quills
quilts quince quinoa quints quires quirks quirky quirts
quoits quorum quotas quoted quotes rabbis rabble rabies raceme racers racial racier racily racing
racism racist racked racoon radars radial radian radios radium radius radons raffia raffle rafted
rafter ragbag ragged raging raglan ragout ragtag raided raider railed rained raised raises rajahs
raking rakish ramble ramens ramify ramjet rammed ramped ramrod rancid rancor ranged ranges ranked
ranker rankle rankly ransom ranted ranter rapids
rapier rapine rapped rapper raptor rarefy rarest raring
rarity rasher rashes rashly rasped raster raters
ratify rating ration ratios rattan ratted ratter ravage ravels
ravens ravine raving ravish rawest rayons razing razors razzed razzes reacts realer realms realty
reamed reamer reaped reaper reared rearms rebars rebate rebels
rebids reboot rebore reborn rebuff rebuke rebuts recant
recaps recast recede recess recite reckon recode recoil recons recopy recoup rectal rector rectos
rectum recurs recuse recuts redact redcap redden
redder redeem redial redoes redone redraw redrew reedit
reefed reefer reeked reeled refers reffed refill
refine refits reflex reflow reflux refold reform refuel
refuge refund refute regain regale regent reggae regime regrew regrow rehabs rehang rehash rehear
reheat rehire rehung reigns reined rejoin relaid
relays relent relets relics relict relied relies reline relink
relive reload relock remade remake remand remaps
remelt remiss remits remold remora rename render renege
renews rennet renown rented renter reopen repack repaid repast repave repays repeal repels repent
repine replay repose repost repots repute reread
reroll reruns resale rescan reseal reseat reseed resell
resend resent resets resewn resews reshow reside resign resins
resits resize resold resole resown resows rested resume retake
retell retest retied reties retina retold retook retool retort retrod retros retune retype reused
reuses revamp revels reverb revere revert revile revise revive revoke revolt revues revved rewash
rewind rewire reword rework rewrap rhesus rheums
rheumy rhinos rhymed rhymer rhymes ribald ribbed ricers
richer riches richly ricing rictus ridden riders ridged ridges riding rifest riffed riffle rifled
rifles rigged rigger rights rigors rigour riling rimmed ringed ringer rinsed rinses rioted rioter
ripely ripens ripest ripoff ripped ripper risers
rising risked risque ritual rivals rivers rivets roadie
roamed roared roasts robbed robber robing robins robots robust rocked rocker rococo rodent rodeos
rogues roiled rolled romped roofed roofer rooked rookie roomed roomer roosts rooted rooter ropier
roping rosary rosier rosily rosins roster rotary
rotgut rotors rotted rotten rotter rotund rouble rouged
rouges roughs rounds roused rouses routed router
routes rovers roving rowans rowers rowing royals rubbed
rubble rubies rubles rubric rucked ruckus rudely rudest rueful ruffed ruffle rugged ruined rulers
ruling rumbas rumble rumors rumour rumple rumpus runlet runnel runoff runups runway rupees rushed
rusher rushes russet rusted rustic rutted sabers sables sabres sachet sacked sacred sacrum sadden
sadder sadism sadist safest sagely sagest sagged sailed saints salaam salads salami salary saline
saliva sallow salons saloon salsas salted salter salved salver salves salvos sambas samosa sampan
sanded sander sanely sanest sanity sapped sapper sarong sashay sashes sassed sasses sateen sating
satins satire satrap satyrs sauced sauces saunas sautes
savant savers saving savior savors savory savour savoys
sawing sawyer saying scabby scalar scalds scaled
scales scalps scampi scamps scants scanty scarab scared
scares scarfs scarps scathe scenes scenic scents schema schism schist schlep scions scoffs scolds
sconce scones scoops scoots scoped scopes scorch scored scorer scores scorns scotch scours scouts
scowls scrams scraps scrawl screed screes screws
screwy scribe scries scrimp scrims scrips scrubs scruff
scrums scubas scuffs sculls sculpt scummy scurry scurvy scythe seabed seadog sealed sealer seaman
seamed seamen seance seared seated seater seaway secant secede sector sedans sedate sedges seduce
seeded seeder seeing seeker seemed seemly seeped
seesaw seethe segued segues seized seizes selfie seller
selves senate sender senile senora senors sensed
sensei senses sensor sentry sepals sepias sepsis septet
septic septum sequin serape seraph serene serges serial serifs sermon serous serums serval served
server serves servos sesame sestet settee setter setups sevens severe severs sewage sewers sewing
sextet sexton sexual shabby shacks shaded shades shafts shaggy shaken shaker shakes shales shaman
shamed shames shamus shandy shanks shanty shaped shaper shapes shards shared sharer shares sharks
sharps shaved shaven shaver shaves shawls sheafs
shears sheath sheave sheens sheers sheets sheikh sheiks
shekel shells shelve sherry shiest shifts shifty shills shimmy shined shiner shines shinny shires
shirks shirts shirty shleps shoals shocks shoddy
shogun shooed shoots shored shores shorts shorty shouts
shoved shoves showed shrank shreds shrewd shrews
shriek shrift shrike shrill shrive shroud shrove shrubs
shrugs shrunk shtick shucks shunts shyest shying
sicced sicken sicker sickle sickly siding sidled sidles
sieged sieges sienna sierra siesta sieved sieves sifted sifter sighed sights sigils sigmas signed
signer signet silage silica silken siloed silted simian simile simmer simper simply sinews sinewy
sinful singed singes singly sinker sinned sinner sinter siphon sipped sipper sirens siring sirrah
sisals sitars sitcom siting sitter sixths sizing sizzle skated skater skates skeins skewed skewer
skiers skiffs skiing skills skimps skimpy skinks skinny skirls skirts skived skives skivvy skulks
skulls skunks skycap skyway slacks slaked slakes slalom slangs slangy slants slated slater slates
slaved slaver slaves slayer sleaze sleazy sledge sleeps sleepy sleets sleety sleuth slewed sliced
slicer slices slicks slider slides sliest slight slimed slimes slings slinks slinky slippy
sliver sloops sloped slopes sloppy sloshy sloths slouch slough sloven slowed slower sludge sludgy
sluice slumps slurps slurry slushy slyest smacks smalls
smarmy smarts smarty smears smells smelly smelts smidge
smiled smiler smiles smiley smirch smirks smites smiths smithy smocks smoggy smoked smoker smokes
smokey smooch smudge smudgy smugly smutty snacks snafus snails snaked snakes snappy snared snares
snarfs snarks snarky snarls snarly snatch snazzy
sneaks sneaky sneers sniffs sniffy sniped sniper snipes
snippy snitch snivel snobby snoops snoopy snoots snooty snooze snored snorer snores snorts snotty
snouts snowed snuffs snugly soaked soaker soaped
soared sobbed sobers socked sodded sodden sodium softer
softie softly soiled soiree solace solder solely solemn solids soling soloed solute solved solver
solves somber sombre sonars sonata sonics sooner soothe sopped sorbet sordid sorely sorest sorrel
sorted sorter sortie soughs sought sounds souped soured sourer sourly soused souses souths soviet
sowing spaced spacer spaces spacey spaded spades
spanks spared sparer spares sparks sparky sparse spasms
spates spawns spayed speaks spears specie specks speeds speedy spells spelts spends spewed spewer
sphinx spiced spices spiels spiffy spigot spiked spikes spills spines spinet spinny spired spires
spited spites splats splays spleen splice spline splint splits splosh spoils spoilt spoken spokes
spongy spoofs spooks spooky spools spoons spoors spores sports sporty spotty spouse spouts sprain
sprang sprats sprawl sprays sprees sprier sprigs sprite spritz spruce sprung spryer spryly spumes
spunky spurge spurns spurts sputum spying squabs squads squall squats squawk squeal squibs squids
squint squire squirm squish stably stacks staffs staged stages stains stairs staked stakes staled
staler stales stalks stalls stamen stamps stance stanch stands stanza stared starer stares starry
starts starve stases stasis stated states static
stator staved staves stayed stayer steads steaks steals
steams steamy steeds steels steely steeps steers
steins stench stents steppe sterns stewed sticks stiffs
stifle stigma stiles stills stilts stings stingy
stinks stinky stints stoats stocks stocky stodge stodgy
stogie stoics stoked stoker stokes stolen stoles stolid stolon stomas stomps stoned stoner stones
stooge stools stoops stored stores storey storks storms stormy stouts stoves stowed strafe strait
straps strata straws strays streak streps stress strewn strews strict strife strips stripy strive
strobe strode strops strove struck strums strung struts stubby stucco stuffs stuffy stumps stumpy
stunts stupas stupid stupor sturdy styled styler styles stylus stymie subbed subdue sublet suborn
subpar subset subtly suburb subway succor sucked sucker suckle suffix sugars sugary suited suites
suitor sulfur sulked sullen sultan sultry sumacs summed summon sundae sunder sundry sunhat sunken
sunlit sunned suntan sunups superb supers supine supped
supple surest surety surfed surfer surged surges sushis
sussed susses sutler suture svelte swains swales
swamis swamps swampy swanks swanky swards swarms swatch swathe
swaths swayed swears sweats sweaty swedes sweeps sweets swells swerve swifts swills swines swings
swiped swipes swirls swirly swivel swoons swoops swords sylphs sylvan synced synods syntax synths
syphon syrups syrupy tabard tabbed tablas tabled
tables taboos tabors tacked tactic tagged tagger
taigas tailed taints takers taking talcum talked talker taller tallow talons tamale tamely tamers
tamest taming tamped tamper tampon tandem tangos tanked tanker tanned tanner tannic tannin tantra
tapers taping tapirs tapped tapper tariff taring tarmac tarots tarpon tarred tarsal tarsus tartan
tartar tarter tartly tasers tasked tassel tasted
taster tastes tatami taters tatted tatter tattle tattoo
taught taunts taupes tauten tauter tautly tavern
tawdry taxied taxing taxman taxmen taxons teabag teacup
teamed teared teased teasel teaser teases techie techno tedium teeing teemed teepee teeter teethe
teller temped tempos tempts tended tendon tenets
tenner tenons tenors tenpin tensed tenser tenses tensor
tented tenter tenths tenure tepees tercel teredo
termed terror teslas tested tester testes testis tetchy
tether texted thanes thatch thawed thefts theirs theism theist themed themes thence theses thesis
thetas thieve thighs things thingy thinks thinly thirds thongs thorax thorns thorny though thrall
thrash threes thresh thrice thrift throes throng
throve thrown throws thrums thrush thrust thumbs thumps
thusly thwack thwart thymes thymus tiaras tibiae
tibias ticked ticker tidbit tidied tidier tidies tidily
tiding tiepin tiered tigers tights tildes tilers
tiling tilled tiller tilted timbre timely timers timing
tinder tinful tinged tinges tingle tingly tinier tinker tinkle tinned tinpot tinted tipoff tipped
tipper tippet tipple tiptoe tiptop tirade tiring
titans titbit titers tithed tithes titled titles titter
tittle toasts toasty tocsin toddle toecap toeing togged toggle toiled toiler toilet tokens tolled
tomboy tomcat tomtit toners tonics toning tonnes tonsil tooled tooted toothy tootle topics topped
topper topple toques torpid torpor torque torrid torsos tortes tossed tosses tossup totals
totems toting totted totter toucan touche touchy
toughs toupee toured tourer tousle touted towels towers
towing townie toxics toxins toying traced tracer
traces tracks tracts traded trader trades tragic trails
trains traits tramps trance trashy trauma trawls treads treats treble tremor trends trendy triads
triage trials tribal tribes triced trices tricks tricky tricot triers trifle trikes trilby trills
trimly triode tripes tripod triton trivet trivia troche troika trolls trolly tromps troops tropes
tropic troths trough troupe trouts troves trowel truant truces trucks trudge truest truing truism
trumps trunks trusts trusty truths trying tryout trysts tsetse tubers tubful tubing tubule tucked
tucker tuffet tufted tugged tulips tulles tumors tumour
tumult tundra tuners tuneup tunics tuning tuples turban
turbid turbos turbot tureen turfed turgid turned
turner turret turves tusked tusker tussle tutors tutted
tuttis tuxedo twangs tweaks tweeds tweedy tweets tweeze twerps twiggy twills twined twines twinge
twirls twirly twists twisty twitch tycoon typhus typify typing typist tyrant udders uglier ulcers
ultras umbels umbers umbrae umbras umlaut umping unarms unbars unbend
unbent unbind unbolt unborn uncaps unclad uncles unclip unclog
uncoil uncool uncork uncurl undead undies undoes undone unduly unease uneasy unfelt unfurl unglue
unhand unholy unhook unhurt unions unisex unison united unites unjust unkind unlace unlash unlink
unload unmade unmake unmans unmask unmoor unpaid unpegs
unpick unpins unplug unread unreel unripe unroll unruly
unsafe unsaid unsays unseal unseat unseen unsent unsets
unshod unsnap unsold unstop unsung unsure untidy untied
unties untold untrue unused unveil unwary unwell unwind unwise unworn unyoke unzips upbeat upcast
upends upheld uphold upkeep upland uplift uplink
upload upmost uppers uppish uppity uprise uproar uproot uprose
upsets upshot upside uptake uptick uptown upturn upward upwind urbane ureter urging urinal ursine
usable usages ushers usurer usurps uterus utmost utopia
utters uvulae uvulas vacant vacate vacuum vagary vaguer
vainer vainly valets valise valors valour valued
valuer values valved valves vamped vandal vanity vaping
vapors vapour varied varies varlet vassal vaster vastly vaults vaunts vector veered vegans veggie
veiled veined veldts vellum vended veneer venial
venoms venous vented venues verged verger verges verify
verily verity vermin vernal versed verses versos versus vertex verves vesper vestal vested vestry
vetoed vetoes vetted vexing viable viands vibing vicars
victim victor vicuna videos viewed vigils vigors vigour
viking vilely vilest vilify villas villus vinery
vinyls violas vipers vireos virgin virile virtue visage
viscid visits visors vistas visual vitals vivace vivify vixens vizier vocals vodkas vogues voiced
voices voided voiles volley vomits voodoo vortex votary voters voting votive vowels vowing voyeur
vulgar wackos wadded waddle waders wading wafers
wafery wafted wagers wagged waggle waging wagons wailed
wailer waists waited waived waiver waives wakens wakeup waking walked walled wallop wallow wampum
wangle waning wanner wanted wanton wapiti warble warded warder warier warily warmed warmer warmly
warmup warned warped warred warren wasabi washed washer washes wasted waster wastes waters watery
wattle wavers wavier waving waxier waxing waylay
weaken weaker weakly weaned wearer weaved weaver weaves
webbed webcam wedded wedged wedges wedgie weeded weeder weenie weeper weevil weighs weirdo welded
welder welled welted welter wended wetted wetter whacks whaled whaler whales whammy wharfs wheats
wheels wheeze wheezy whelks whelps whence wherry whiffs whiled whiles whilst whimsy whined whiner
whines whinge whinny whirls whisks whisky whists
whiten whiter whites wholes wholly whomps whoops whoosh
whorls wicker wicket widens widest widget widows widths wields wiener wifely wigeon wigged wiggle
wiggly wights wigwam wilder wildly wilful wilier wiling
willed wilted wimped wimple winced winces winded winder
windup winery winged winger wining winked winker winkle winnow wintry wipers wiping wirier wiring
wisely wisest wished wisher wishes wising withal
wither witted wobbly woeful wolfed wolves wombat wooded wooers woofed
woofer wooing woolen woolly worded worked workup
worlds wormed worsen worsts wounds wowing wracks wraith wraths
wreath wrecks wrests wretch wriest wright wrings
wrists writes writhe wrongs wusses wyvern xenons xylems
xylene yachts yahoos yakked yammer yanked yapped
yarned yarrow yawing yawned yawped yearly yearns yeasts
yeasty yelled yelped yenned yeoman yeomen yields yipped yippee yodels yokels yoking yonder youths
yowled yuccas yuppie zagged zander zanier zanies zapped zapper zealot zebras zenith zephyr zeroed
zeroes zested zigged zigzag zinged zinger zinnia zipped zircon zither zodiac zombie zoning zoomed
zoster zydeco zygote
