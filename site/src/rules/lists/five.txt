aback abaft abase abash abate abbes abbey abbot abeam abets abhor abide abler abode abort about
above abuse abuts abuzz abyss ached aches achoo acids acing acorn acres acrid acted actor acute
adage adapt added adder addle adept adieu adios admin admit adobe adopt adore adorn adult adzes
aegis aeons aerie affix afire afoot afore afoul afros after again agape agars agate agave agent
agile aging aglow agony agree agues ahead aided aides ailed aimed aired aisle alarm album alder
alert algae algal alias alibi alien align alike alive allay alley allot allow alloy aloes aloft
aloha alone along aloof aloud alpha altar alter altos alums amass amaze amber amble amend amens
amigo amino amiss amity among amour ample amply amuse anent angel anger angle angry angst anime
anion anise ankhs ankle annex annoy annul anode antes antic antsy anvil aorta apace apart aphid
apian aping apish apnea apple apply apron apses aptly aquas arbor arced ardor areal areas arena
argon argot argue arias arise armed armor aroma arose array arrow arson ascot ashen ashes aside
asked askew aspen aspic assay asset aster atlas atoll atoms atone atria attic audio audit auger
aught augur aunts aunty aural auras autos avail avast avers avert avian avoid avows await awake
award aware awash awful awing awoke axels axial axing axiom axles axons azure babes backs bacon
baddy badge badly bagel baggy bails bairn baits baked baker bakes bales balks balky balls bally
balms balmy balsa banal bands bandy banes bangs banjo banks barbs bards bared barer bares barge
barks barmy barns baron basal based baser bases basic basil basin basis basks baste batch bathe
baths batik baton batty bawdy bawls bayed bayou beach beads beady beaks beams beamy beans beard
bears beast beats beaus beaut becks beech beefs beefy beeps beers beery beets befit befog began
begat beget begin begot begun beige being belay belch belie belle bells belly below belts bench
bends bendy beret bergs berms berry berth beryl beset besom besot bests betas bevel bezel bible
bicep biddy bided bides bidet biers bight bigot biked biker bikes biles bilge bilks bills billy
binds binge bingo biome biped birch birds birth bison bites bitsy bitty blabs black blade blame
bland blank blare blase blast blaze bleak bleat bleed bleep blend bless blest blimp blind blini
blink blips bliss blitz bloat blobs block blocs blogs bloke blond blood bloom blots blown blows
blowy bluer blues bluey bluff blunt blurb blurs blurt blush board boars boast boats bobby boded
bodes bogey boggy bogie bogus boils bolos bolts bombs bonds boned bones bongo bongs bonny bonus
booby booed books booms boons boors boost booth boots booty booze boozy borax bored borer bores
boric borne bosom boson bossy bosun botch bough bound bouts bowed bowel bower bowie bowls boxed
boxer boxes bozos brace bract brads brags braid brain brake brand brans brash brass brats brave
bravo brawl brawn brays bread break bream breed brews briar bribe brick bride brief brier bries
brigs brims brine bring brink briny brisk broad broil broke brood brook broom broth brown brows
brunt brush brute bucks budge buffs buggy bugle build built bulbs bulge bulgy bulks bulky bulls
bully bumps bumpy bunch bunks bunny bunts buoys burka burly burns burnt burps burro burrs burst
bused buses bushy busks busts busty butte butts buxom buyer bylaw byres bytes byway cabal cabby
cabin cable cacao cache cacti caddy cadet cadre cafes caged cages cagey cairn caked cakes calif
calls calms camel cameo camps campy canal candy caned canes canny canoe canon canst canto caper
capes capon capos carat carbs cards cared carer cares caret cargo carny carol carom carps carry
carts carve cased cases casks caste casts catch cater catty caulk cause caved caves cavil cease
cedar ceded cedes cello cells cents chafe chaff chain chair chalk champ chant chaos chaps chard
charm chars chart chary chase chasm chats cheap cheat check cheek cheep cheer chefs chemo chess
chest chews chewy chick chide chief child chili chill chime chimp china chino chins chips
chirp chits chive chock choir choke chomp chops chord chore chose chuck chugs chump chums chunk
churl churn chute cider cigar cilia cinch circa cited cites civet civic civil clack claim clamp
clams clang clank clans claps clash clasp class claws clays clean clear cleat clefs cleft clerk
click cliff climb clime cling clink clips cloak clock clods clogs clomp clone close cloth clots
cloud clout clove clown cloys clubs cluck clued clues clump clung clunk coach coals coast coats
cobra cocks cocoa codas coded coder codes codon coils coins cokes colas colds colic colon color
colts comas combo combs comer comes comet comfy comic comma conch condo cones conga conic cooed
cooks cools coops coots coped copes copse coral cords cored corer cores corgi corks corms corns
corny corps costs couch cough could count coupe court coven cover coves covet covey cowed cower
cowls coxed coxes coyly coypu crabs crack craft crags cramp crams crane crank crash crass crate
crave crawl craze crazy creak cream credo creed creek creel creep crepe crept cress crest crews
cribs crick cried crier cries crime crimp crisp croak crock croft crone crony crook croon crops
cross croup crowd crown crows crude cruel cruet crumb crush crust crypt cubby cubed cubes cubic
cubit cuffs cuing culls cults cumin cupid curbs curds cured cures curio curls curly curry curse
curve curvy cushy cusps cuter cutie cyber cycle cynic cysts czars daces daddy dados daffy daily
dairy daisy dales dally dames damns damps dance dandy dared dares darns darts dated dater dates
datum daubs daunt dawns dazed dazes deals dealt deans dears death debar debit debts debug debut
decaf decal decay decks decor decoy decry deeds deems deeps defer deify deign deism deist deity
delay delis dells delta delve demon demos demur denim dense dents depot depth derby desks deter
detox deuce devil dhows dials diary diced dicer dices dicey diets digit dills dilly dimes dimly
dinar dined diner dines dingo dings dingy dinky dints diode dippy direr dirge dirks dirty disco
discs disks ditch ditto ditty ditzy divan divas dived diver dives divot divvy dizzy docks dodge
dodgy dodos doers doffs doggy dogma doily doing dojos doled doles dolls dolly dolts domed domes
donor donut dooms doors doozy doped dopes dopey dorks dorky dorms dosed doser doses doted dotes
dotty doubt dough douse doves dowdy dowel dower downs downy dowry dowse doyen dozed dozen dozes
drabs draft drags drain drake drama drams drank drape drawl drawn draws drays dread dream drear
dregs dress dried drier dries drift drill drily drink drips drive droid droll drone drool droop
drops dross drove drown drubs drugs druid drums drunk dryad dryer dryly ducal ducat duchy ducks
ducky ducts dudes duels duets dukes dulls dully dummy dumps dumpy dunce dunes dunks duped dupes
dusky dusts dusty dutch duvet dwarf dweeb dwell dwelt dyads dyers dying eager eagle eared earls
early earns earth eased easel eases eaten eater eaves ebbed ebony ebook echos eclat edema edged
edger edges edict edify edits eerie egged egret eider eight eject eking elate elbow elder elect
elegy elfin elide elite elope elude elven elves email embed ember emcee emend emery emits emoji
emote empty enact ended endow endue enema enemy enjoy ennui enrol ensue enter entry envoy epees
epics epoch epoxy equal equip erase erect erode erred error erupt essay ester ether ethic ethos
ethyl etude euros evade evens event every evict evils evoke ewers exact exalt exams excel execs
exert exile exist exits expat expel expos extol extra exude exult eying fable faced faces facet
facts faddy faded fades faery fails faint fairs fairy faith faked faker fakes fakir falls false
famed fancy fangs farce fared fares farms fasts fatal fated fates fatty fatwa fault fauna fauns
faves favor fawns faxed faxes fazed fazes fears feast feats feeds feels feign feint fells felon
femur fence fends feral ferns ferny ferry fests fetal fetch fetes fetid fetus feuds fever fewer
fezes fiats fiber fibre ficus fiefs field fiend fiery fifes fifth fifty fight filch filed filer
files filet fills filly films filmy filth final finch finds fined finer fines finis finny fiord
fired fires firms first fishy fists fitly fives fixed fixer fixes fizzy fjord flack flags flail
flair flake flaks flaky flame flank flans flaps flare flash flask flats flaws flays fleas fleck
flees fleet flesh flick flier flies fling flint flips flirt flits float flock floes flogs flood
floor flops flora floss flour flout flown flows flubs flues fluff fluid fluke flume flung flunk
flush flute fluty flyer foals foams foamy focal focus foggy foils foist folds folio folks folly
fonts foods fools foots foray force fords forge forgo forks forms forte forth forts forty forum
fouls found fount fours fowls foxed foxes foyer frail frame franc frank frats fraud frays freak
freed freer frees fresh frets friar fried fries frill frisk fritz frizz frock frogs frond front
frost froth frown froze fruit fryer fudge fuels fugue fully fumed fumes funds fungi funky funny
furls furor furry furze fused fuses fussy fusty futon fuzzy gabby gable gaffe gaffs gaily gains
gaits galas gales galls gamed gamer games gamey gamin gamma gamut gangs gaols gaped gapes garbs
gases gasps gassy gated gates gator gaudy gauge gaunt gauze gauzy gavel gawks gawky gazed gazes
gears gecko geeks geeky geese gelds gelid genes genie genii genre gents genus geode germs getup
ghost ghoul giant gibed gibes giddy gifts gilds gills gimme girds girls girly girth gismo
given giver gives gizmo glade gland glare glass glaze gleam glean glees glens glide glint glitz
gloat globe globs gloom gloop glory gloss glove glows glued glues gluey gluts glyph gnarl gnash
gnats gnaws gnome goads goals goats godly going golds golem golfs golly goner gongs gonna gonzo
goods goody gooey goofs goofy goons goose gored gores gorge gorse goths gotta gouda gouge gourd
gouts gouty gowns grabs grace grade grads graft grail grain grams grand grant grape graph grasp
grass grate grave gravy grays graze great grebe greed green greet greys grids grief grift grill
grime grimy grind grins gripe grips grits groan groat grogs groin groom grope gross group grout
grove growl grown grows grubs gruel gruff grump grunt guano guard guava guess guest guide guild
guile guilt guise gulch gulfs gulls gully gulps gumbo gummy gunge gunky gunny guppy gurus gushy
gussy gusto gusts gusty gutsy gyped habit hacks hafts haiku hails hairs hairy hakes halal halls
halos halts halva halve hammy hands handy hangs hanks hanky happy hardy hared harem hares harks
harms harps harpy harry harsh harts hasps haste hasty hatch hated hater hates hauls haunt haven
haves havoc hawks hazed hazel hazes heads heady heals heaps heard hears heart heath heats heave
heavy hedge heeds heels hefty heirs heist helix hello hells helms helps hemps hence henna herbs
herds heron hertz hewed hewer hexed hexes hicks hider hides highs hiked hiker hikes hills hilly
hilts hinds hinge hinny hints hippo hippy hired hirer hires hissy hitch hives hoard hoary hobby
hobos hocks hoist hokey hokum holds holed holes holey holly homed homer homes homey honed hones
honey honks honor hooch hoods hooey hoofs hooks hooky hoops hoots hoped hopes horde horns horse
horsy hosed hoses hosts hotel hotly hound hours house hovel hover howdy howls hubby huffs huffy
huger huing hulks hulky hulls human humic humid humor humph humps humus hunch hunks hunky hunts
hurls hurry hurts husks husky hussy hutch hydra hyena hymns hyped hyper hypes iambs icier icily
icing icons ictus ideal ideas idiom idiot idled idler idles idols idyll igloo iliac image imams
imbue impel imply inane inapt inbox incur index indie inept inert infer infix infra ingot inked
inlay inlet inner input inset inter intro inure ionic iotas irate irked irons irony isles islet
issue itchy items ivied ivies ivory jabot jacks jaded jades jails jambs jammy japed japes jaunt
jawed jazzy jeans jeeps jeers jells jelly jenny jerks jerky jests jetty jewel jibed jibes jiffy
jilts jimmy jingo jived jives jocks joeys joins joint joist joked joker jokes jokey jolly jolts
joule joust jowls jowly judge juice juicy julep jumbo jumps jumpy junks junky junta juror jutes
kabob kales kanji kapok kaput karat karma karst kayak kazoo kebab keels keens keeps kelps kepis
kerbs ketch keyed khaki kicks kicky kiddo kiddy kills kilns kilos kilts kinds kings kinks kinky
kiosk kirks kited kites kitty kiwis klutz knack knave knead kneel knees knell knelt knife knish
knits knobs knock knoll knots known knows koala koans kooks kooky korma krill krona kudos kudzu
label labor laced laces lacks laded laden lades ladle lager laird lairs laity lakes lamas lambs
lamed lamer lames lamps lance lands lanes lanky lapel lapis lapse larch lards lardy large larks
larva laser lasso lasts latch later latex lathe laths latke latte lauds laugh lavas lawns laxer
laxly layer layup lazed lazes leach leads leafs leafy leaks leaky leans leant leaps leapt learn
lease leash least leave ledge leech leeks leers leery lefts lefty legal leggy legit lemon lemur
lends leper letup levee level lever liars libel licks lidos liege liens lifer lifts light liked
liken likes lilac lilts limbo limbs limed limes limey limit limns limos limps lined linen liner
lines lingo links lions lipid liras lisps lists liter lithe litre lived liven liver lives livid
llama loads loafs loams loamy loans loath lobby lobed lobes local locks locum locus lodes lodge
lofts lofty logic login logos loins lolls lolly loner longs looks looms loons loony loops loopy
loose loots loped lopes lords lordy lorry loser loses lotto lotus loupe louse lousy louts loved
lover loves lowed lower lowly loyal lubes lucid lucks lucky lucre luges lulls lumen lumps lumpy
lunar lunch lunge lungs lupin lupus lurch lured lures lurid lurks lusts lusty lutes lying lymph
lyres lyric macaw maces macho macro madam madly mafia mages magic magma maids mails maims mains
maize major maker makes males malls malts malty mamas mamba mambo mamma maned manes manga mange
mango mangy mania manic manky manly manna manor manse manta maple march mares marks marry marsh
marts maser masks mason massy masts match mated mates matey maths matte matzo mauls mauve maxes
maxim maxis maybe mayor mazes meads meals mealy means meant meany meats meaty mecca medal media
medic meets melds melee melon melts memes memos mends menus meows mercy merge merit merry mesas
meson messy metal meted meter metes metre metro mewed mewls micas micro midge midst miffs might
mikes milch miler miles milks milky mills mimed mimes mimic mince minds mined miner mines minim
minis minks minor mints minty minus mired mires mirth miser missy mists misty miter mites mitre
mitts mixed mixer mixes moans moats mocha mocks modal model modem modes mogul moist molar molds
moldy moles molts momma mommy money monks month mooch moods moody mooed moons moony moors moose
moots moped mopes mopey moral moray morel morns morph mosey mossy motel motes motet moths motif
motor motto mould moult mound mount mourn mouse mousy mouth moved mover moves movie mowed mower
mucks mucky mucus muddy muffs mufti muggy mulch mules mulls mummy mumps munch mural murky mused
muses mushy music musks musky mussy musts musty muted muter mutes mutts muzzy mynah myrrh myths
nabob nacho nadir naiad nails naive naked named names nanas nanny napes nappy nasal nasty natal
natty naval navel naves navvy nears neath necks needs needy neigh neons nerds nerdy nerve nervy
nests never newel newer newly newsy newts nexus nicer niche nicks niece nifty night nines ninja
ninny ninth nippy nitro nixed nixes noble nobly nodal nodes noise noisy nomad nonce nooks noons
noose norms north nosed noses nosey notch noted notes nouns novae novas novel nubby nudes nudge
nuked nukes nulls numbs nurse nutty nylon nymph oaken oakum oared oases oasis oaten oaths obese
obeys oboes occur ocean ocher ochre octal octet odder oddly odium odors odour offal offer often
ogive ogled ogles ogres oiled oiler oinks okapi okays okras olden older oldie olive ombre omega
omens omits onion onset oomph oozed oozes opals opens opera opine opium opted optic orate orbit
orcas order organ oriel orris osier other otter ought ounce ousts outdo outed outer outgo ouzos
ovals ovary ovate ovens overs overt ovine ovoid ovule owing owlet owned owner oxbow oxide ozone
paced pacer paces packs pacts paddy padre paean pagan paged pager pages pails pains paint pairs
paled paler pales palls pally palms palmy palsy panda panel panes pangs panic pansy pants panty
papal papas papaw paper pappy parch pared parer pares parka parks parry parse parts party pasha
pasta paste pasts pasty patch pates paths patio patsy patty pause paved paver paves pawed pawns
payee payer peace peach peaks peaky peals pearl pears peats peaty pecan pecks pedal peeks peels
peeps peers peeve pekoe pelts penal pence penne penny peons peony peppy perch peril perks perky
perms pesky pesos pesto pests petal petit petty phase phial phlox phone phony photo piano picks
picky picot piece piers piety piggy pikes pilaf piled piles pills pilot pinch pined pines
piney pings pinks pinky pinto pints pinup pious piped piper pipes pipit pique pitas pitch piths
pithy piton pivot pixel pixie pizza place plaid plain plait plane plank plans plant plash plasm
plate plays plaza plead pleas pleat plied plier plies plods plonk plops plots plows ploys pluck
plugs plumb plume plump plums plunk plush poach podgy podia poems poesy poets point poise poked
poker pokes pokey polar poled poles polio polka polls polos polyp pomps ponds pooch poohs pools
popes poppy popup porch pored pores porks porky ports posed poser poses posit posse posts potty
pouch pound pours pouts pouty power prams prank prate prawn prays preen preps press preys price
prick pricy pride pried pries prigs prime primp print prion prior prism privy prize probe prods
profs promo proms prone prong proof props prose prosy proud prove prowl prows proxy prude prune
psalm psych pubic pucks pudgy puffs puffy pulls pulps pulpy pulse pumas pumps punch punks punny
punts pupae pupal pupas pupil puppy puree purer purge purls purrs purse pushy putty pygmy pylon
pyres quack quads quaff quail quake qualm quark quart quash quasi quays queen queer quell query
quest queue quick quids quiet quill quilt quint quips quire quirk quite quits quoit quota quote
quoth rabbi rabid raced racer races racks radar radii radio radix radon rafts ragas raged rages
raids rails rains rainy raise rajah raked raker rakes rally ramen ramps ranch rands randy range
rangy ranks rants rapid rarer rasps raspy rated rater rates ratio ratty raved ravel raven raves
rawer rayon razed razes razor reach react reads ready realm reams reaps rearm rears rebar rebel
rebid rebus rebut recap recon recto recur redid redos redux reeds reedy reefs reeks reels reeve
refer refit refry regal rehab reify reign reins relax relay relet relic relit remap remit remix
renal rends renew rents repay repel reply rerun reset resin resit rests retch retie retro retry
reuse revel revue rheas rheum rhino rhyme rices rider rides ridge riffs rifle rifts right rigid
rigor riled riles rille rills rimed rimes rinds rings rinks rinse riots ripen riper risen riser
rises risks risky rites ritzy rival riven river rivet roach roads roams roans roars roast robed
robes robin robot rocks rocky rodeo rogue roils roily roles rolls roman romps rondo roods roofs
rooks rooms roomy roost roots roped roper ropes ropey roses rosin rotas rotor rouge rough round
rouse route routs roved rover roves rowan rowdy rowed rowel rower royal rubes ruble rucks ruddy
ruder ruffs rugby ruing ruins ruled ruler rules rumba rummy rumor rumps runes rungs runic runny
runts runty runup rupee rural ruses rushy rusks rusts rusty rutty saber sable sabot sabre sacks
sadly safer safes sagas sager sages saggy sahib sails saint sakes salad sales sally salon salsa
salts salty salve salvo samba sands sandy saner sappy saran saris sassy satay sated sates satin
satyr sauce saucy sauna saute saved saver saves savor savoy savvy sawed saxes scabs scald scale
scalp scaly scamp scams scans scant scare scarf scarp scars scary scats scene scent scion scoff
scold scone scoop scoot scope score scorn scour scout scowl scows scram scrap scree screw scrim
scrip scrod scrub scrum scuba scuds scuff scull scums seals seams seamy sears seats sects sedan
sedge sedgy sedum seeds seedy seeks seems seeps seers segue seize sells semis sends senna sense
sepal sepia serfs serge serif serum serve servo setup seven sever sewed sewer shack shade shady
shaft shahs shake shaky shale shall shalt shame shams shank shape shard share shark sharp shave
shawl sheaf shear sheds sheen sheep sheer sheet sheik shelf shell shied shier shies shift shill
shims shine shins shiny ships shire shirk shirr shirt shivs shoal shock shoed shoes shone shook
shoos shoot shops shore shorn short shots shout shove shown shows showy shred shrew shrub shrug
shuck shuns shunt shush shuts shyer shyly sided sides sidle siege sieve sifts sighs sight sigil
sigma signs silks silky sills silly silos silts silty since sines sinew singe sings sinks sinus
sired siren sires sisal sissy sitar sited sites sixes sixth sixty sized sizes skate skein skews
skids skied skier skies skiff skill skimp skims skink skins skint skips skirl skirt skits skulk
skull skunk slabs slack slags slain slake slams slang slant slaps slash slate slats slave slaws
slays sleds sleek sleep sleet slept slews slice slick slide slily slime slimy sling slink slips
slits slobs sloes slogs sloop slope slops slosh sloth slots slows slugs slump slums slung slunk
slurp slurs slush slyer slyly smack small smart smash smear smell smelt smile smirk smite smith
smock smogs smoke smoky smote snack snafu snags snail snake snaky snaps snare snark snarl sneak
sneer snide sniff snipe snips snobs snoop snoot snore snort snots snout snows snowy snubs snuck
snuff soaks soaps soapy soars sober socks sodas sofas softy soggy soils solar soled soles solid
solos solve sonar songs sonic sonny sooth soots sooty soppy sorer sores sorry sorts souls sound
soups soupy sours souse south sowed sower soyas space spacy spade spake spams spank spans spare
spark spars spasm spate spats spawn spays speak spear speck specs speed spell spelt spend spent
sperm spews spice spicy spied spiel spies spiff spike spiky spill spilt spine spins spiny spire
spite spits splat splay split spoil spoke spoof spook spool spoon spoor spore sport spots spout
sprat spray spree sprig sprog spuds spume spunk spurn spurs spurt squab squad squat squib squid
stabs stack staff stage stags staid stain stair stake stale stalk stall stamp stand stank staph
stare stark stars start stash state stats stave stays stead steak steal steam steed steel steep
steer stein stems steps stern stews stick sties stiff stile still stilt sting stink stint stirs
stoat stock stoic stoke stole stomp stone stony stood stool stoop stops store stork storm story
stout stove stows strap straw stray strep strew strip strop strum strut stubs stuck studs study
stuff stump stung stunk stuns stunt styes style suave sucks sudsy suede suets sugar suing suite
suits sulks sulky sully sumac sumos sumps sunny sunup super surer surfs surge surly sushi sutra
swabs swags swain swale swami swamp swank swans swaps sward swarm swash swath swats sways swear
sweat swede sweep sweet swell swept swift swigs swill swims swine swing swipe swirl swish swoon
swoop sword swore sworn swung sylph syncs synod synth syrup tabby table taboo tabor tacit tacks
tacky tacos taffy taiga tails taint taken taker takes talcs tales talks talky tally talon tamed
tamer tames tamps tango tangs tangy tanks tansy taped taper tapes tapir tardy tares tarns taros
tarot tarps tarry tarts tarty taser tasks taste tasty tatty taunt taupe tawny taxed taxer taxes
taxis teach teaks teals teams tears teary tease teats techy teddy teems teens teeny teeth telex
tells telly tempo temps tempt tench tends tenet tenon tenor tense tenth tents tepee tepid terms
terns terra terry terse tests testy texts thane thank thaws theft their theme there these theta
thick thief thigh thine thing think thins third thong thorn those three threw throb throe throw
thrum thuds thugs thumb thump thyme tiara tibia ticks tidal tided tides tiers tiffs tiger tight
tikes tikka tilde tiled tiler tiles tills tilth tilts timed timer times timid tines tinge tings
tinny tints tipis tipsy tired tires titan tithe title tizzy toads toady toast today toddy togas
toils token tolls tombs tomes tonal toned toner tones tongs tonic tonne tools tooth toots topaz
topic toque torch torso torte torts torus total toted totem totes touch tough tours touts towed
towel tower towns toxic toxin toyed trace track tract trade trail train trait tramp trams traps
trash trawl trays tread treat trees treks trend tress trews triad trial tribe trice trick tried
trier tries trike trill trims trios tripe trips trite troll tromp troop trope troth trots trout
trove truce truck truer truly trump trunk truss trust truth tryst tsars tubal tubas tubby tubed
tuber tubes tucks tufts tulip tulle tumid tummy tumor tunas tuned tuner tunes tunic tunny turbo
turfs turfy turns tusks tutor tutti tutus tuxes twain twang tweak tweed tweet twerp twice twigs
twill twine twins twirl twist twits twixt tying tykes typed types typos tyres tyros udder ulcer
ulnar ultra umami umber umbra unapt unarm unbar unbox uncap uncle uncut under undid undos undue
unfed unfit unfix unify union unite units unity unlit unman unmet unpin unsay unset untie until
unwed unzip upend upped upper upset urban urged urges urine usage users usher using usual usurp
usury utter uvula vague vales valet valid valor value valve vamps vanes vaped vapes vapid vapor
vases vault vaunt veals veers vegan veils veins veiny veldt venal vends venom vents venue verbs
verge verse verso verve vests vetch vetos vexed vexes vials viand vibes vicar vices video views
vigil vigor viler villa villi vines vinyl viola viols viper viral virus visas vises visit visor
vista vital vivid vixen vizor vlogs vocal vodka vogue voice voids voila voile voles volts vomit
voted voter votes vouch vowed vowel vroom vying wacky waded wader wades wadis wafer wafts waged
wager wages wagon waifs wails waist waits waive waked waken wakes walks walls waltz wands waned
wanes wanly wanna wants wards wares warms warns warps warts warty washy wasps waspy waste watch
water watts waved waver waves waxed waxen waxes weals weans wears weary weave wedge weeds weedy
weeks weeny weeps weepy weigh weird weirs welch welds wells welly welsh welts wench wends wetly
whack whale wharf wheat wheel whelk whelp where whets wheys which whiff while whims whine whiny
whips whirl whirr whirs whish whisk whist white whits whizz whole whoop whorl whose wicks widen
wider widow width wield wifey wight wikis wilds wiled wiles wills wilts wimps wimpy wince winch
winds windy wines wings winks winos wiped wiper wipes wired wires wiser wisps wispy witch witty
wives woken wolfs woman women wonks wonky woods woody wooed wooer woofs wools wooly woozy words
wordy works world worms wormy worry worse worst worth worts would wound woven wowed wrack wraps
wrath wreak wreck wrens wrest wring wrist write writs wrong wrote wroth wrung wryer wryly xenon
xylem yacht yahoo yanks yappy yards yarns yawed yawls yawns yearn years yeast yells yelps yeses
yetis yield yikes yodel yogis yoked yokel yokes yolks young yours youth yowls yucca yucky yules
yummy yurts zebra zebus zeros zests zesty zetas zilch zincs zings zingy zippy zonal zoned zones
zooms
