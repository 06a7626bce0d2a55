abacus abased abases abated abates abbeys abbots abduct abhors abided abides abject ablaze ablest
aboard abodes aborts abound abroad abrupt absent absorb absurd abused abuser abuses acacia accede
accent accept access accord accost accrue accuse acetic aching acidic acidly acorns acquit across
acting action active actors actual acuity acumen adages adagio adapts addend adders addict adding
adduce adepts adhere adjoin adjure adjust admire admits adobes adopts adored adores adorns adrift
adroit adsorb adults advent adverb advert advice advise aerate aerial affair affect affirm afford
affray afghan afield aflame afloat afraid afresh agates ageing agency agenda agents aghast agleam
agreed agrees ahimsa aiding ailing aiming airbag airbus airier airily airing airman airmen airway
aisles akimbo alarms albedo albeit albino albums alcove alders alerts alibis aliens alight aligns
alkali allege allele alleys allied allies allots allows alloys allude allure almond almost alohas
alpaca alphas alpine altars alters alumna alumni always amazed amazes amazon ambers ambled ambler
ambles ambush amends amidst amigos amoeba amoral amount ampere amulet amused amuses analog anchor
anemia anemic angels angers angina angled angler angles angora animal animes animus anions anises
ankles anklet annals anneal annoys annual annuls anodes anoint anomie anorak answer anthem anther
antics antler anvils anyhow anyone anyway aortas aortic apathy apexes aphids apiary apiece aplomb
apogee appall appeal appear append apples aprons arable arbors arbour arcade arcane arched archer
arches archly arcing ardent ardors ardour arenas argent argued arguer argues argyle aright arisen
arises armada armful armies arming armlet armors armory armour armpit aromas around arouse arrant
arrays arrear arrest arrive arrows arroyo arsons artery artful artist ascend ascent ascots ashore
ashram asides asking aslant asleep aspect aspens aspics aspire assail assays assent assert assess
assets assign assist assize assort assume assure astern asters asthma astral astray astute asylum
ataxia atolls atomic atonal atoned atones atrium attach attack attain attend attest attics attire
attune auburn audios audits augers augurs augury august auntie aurora author autism autumn avails
avatar avenge avenue averse averts aviary avidly avocet avoids avowal avowed awaits awaken awakes
awards aweigh awhile awning awoken axioms azalea azures babble babied babies baboon backed backer
backup bacons badger badges baffle bagels bagful bagged bagger bailed bairns baited bakers bakery
baking balder baldly baleen balked ballad balled ballet ballot balsam balsas bamboo banana banded
bandit banged banger bangle banish banjos banked banker banned banner bantam banter banyan banzai
baobab barbed barber barely barfly barges baring barium barked barker barley barman barmen barons
barony barque barred barrel barren barrio barrow barter basalt basely basest bashed bashes basics
basils basing basins basked basket basque basses basset basted bastes bathed bather bathes batons
batted batten batter battle bauble bawled baying bayous bazaar beacon beaded beadle beagle beaked
beaker beamed beanie beards bearer beasts beaten beater beauty beaver became beckon become bedbug
bedded bedeck bedlam bedpan beefed beeped beeper beetle befall befell befits before befoul begets
beggar begged begins begone behalf behave behead beheld behest behind behold beings belfry belied
belief belies belled belles bellow belong belted beluga bemoan bemuse bender benign benumb berate
bereft berets berths beryls besets beside besoms bested bestir bestow betake betide betray better
bettor bevels bevies beware beyond bezels biased biases bibles biceps bicker bidden bidder bidets
biding biffed bigamy bigger biggie bights bigots bigwig bikers biking bikini bilges bilked billed
billet billow binary binder binged binges bingos binned biomes bionic biopsy biotic bipeds birdie
births bisect bishop bisons bisque bistro biting bitmap bitten bitter blacks blades blamed blamer
blames blanch blanks blared blares blasts blazed blazer blazes blazon bleach bleary bleats bleeds
bleeps blench blends blight blimps blinds blinis blinks blintz blithe bloats blocks blokes blonde
blonds bloods bloody blooms blotch blouse blower blowup bluest bluffs bluish blunts blurbs blurry
blurts boards boasts boated boater bobbed bobbin bobble bobcat bodega bodice bodied bodies bodily
boding bodkin boffin bogeys bogged boggle bogies boiled boiler bolder boldly bolero bollix bolted
bombed bomber bonbon bonded bongos bonier boning bonnet bonsai boodle boogie booing booked bookie
boomed boomer boosts booted bootee booths bootie boozer boozes bopped borage border boreal borers
boring borrow borsch bosoms bosons bossed bosses bosuns botany bother bottle bottom boughs bought
bounce bouncy bounds bounty bovine bowels bowers bowing bowled bowler bowman bowmen boxcar boxers
boxing boyish braced bracer braces bracts braids brains brainy braise braked brakes branch brands
brandy brassy bratty braved braver braves brawls brawns brawny brayed brazen breach breads breaks
breams breast breath breech breeds breeze breezy brewed brewer briars bribed briber bribes bricks
bridal brides bridge bridle briefs briers bright brines brings brinks broach brogue broils broken
broker bronco bronze brooch broods broody brooks brooms broths browns browse bruise brunch brunet
brunts brutal brutes bubble bubbly bucked bucket buckle budded budged budges budget budgie buffed
buffer buffet bugged bugler bugles builds bulged bulges bulked bullet bumble bummed bummer bumped
bumper bundle bungee bungle bunion bunked bunker bunted buoyed burble burden bureau burger burgle
burial buried buries burlap burned burner burped burros burrow bursar bursts busboy bushed bushel
bushes busied busier busies busily busked busker bussed busses busted buster bustle butane butler
butted butter buttes button buyers buying buyout buzzed buzzer buzzes bygone bylaws byline bypass
byplay byroad byways byword cabals cabana cabbie cabins cabled cables cacaos cached caches cachet
cackle cactus caddie cadets cadger cadres caftan cagier cagily caging caiman cairns cajole caking
calico called caller callow callus calmed calmer calmly calves camber camels cameos camera camped
camper campus canals canape canard canary cancan cancel cancer candid candle candor canine caning
canker canned cannon cannot canoes canola canons canopy canter canton cantor cantos canvas canyon
capers capful capons capped captor carafe carats carbon carboy careen career carers caress carets
cargos caries caring carnal carols caroms carpal carpel carpet carrel carrot carted cartel carter
carton carved carver carves casein cashed cashes cashew casing casino casket cassia caster castes
castle castor casual catchy caters catgut cation catkin catnap catnip catsup cattle caucus caudal
caught caulks causal caused causes caveat cavern caviar cavils caving cavity cavort ceased ceases
cedars ceding celery celiac cellar cellos cement censer censor census center centre cereal cerise
cervix chafed chafes chaffs chains chairs chaise chalet chalks chalky champs chance chancy change
chants chanty chapel chards charge charms charts chased chaser chases chasms chaste chatty cheats
checks cheeks cheeky cheeps cheers cheery cheese cheesy cheque cherry cherub chests chewed chewer
chichi chicks chicle chided chides chiefs chilis chilli chills chilly chimed chimes chimps chinas
chintz chirps chirpy chisel chitin chives chocks choice choirs choked choker chokes choler
chomps choose choosy choppy choral chords chorea chores chorus chosen chrism chrome chubby chucks
chukka chummy chumps chunks chunky church churls churns chutes cicada ciders cigars cinder cinema
cipher circle circus cirrus cities citing citric citron citrus civets civics clacks claims clammy
clamor clamps clangs clanks claque claret clasps classy clause clawed clayey cleans clears cleats
cleave clefts clench clergy cleric clerks clever cliche clicks client cliffs climax climbs climes
clinch clings clinic clinks clique cloaks cloche clocks clomps cloned clones closed closer closes
closet clothe cloths clouds cloudy clouts cloven clover cloves clowns cloyed clucks cluing clumps
clumpy clumsy clunks clunky clutch coarse coasts coated coaxed coaxer coaxes cobalt cobble cobras
cobweb coccyx cocked cockle cocoas cocoon coddle codger codify coding codons coerce coeval coffee
coffer coffin cogent cognac cohere cohort coiled coined coiner colder coldly coleus collar collie
colons colony colors colour column combat combed comber combos comedy comely comers comets comics
coming comity commas commit common compel comply concur condor condos confab confer congas conker
conned consul convex convey convoy cooing cooked cooker cookie cooled cooler coolly cooped cooper
copied copier copies coping copped copper copter corals corbel corded cordon corgis coring corked
corker cornea corned corner cornet corona corpse corpus corral corset cortex cosier cosily cosine
cosmic cosmos cosset costar costly cotter cotton cougar coughs counts county coupes couple coupon
course courts cousin covens covers covert covets coveys coward cowboy cowers cowing coxing coyote
coypus cozier cozily crabby cracks cradle crafts crafty craggy cramps craned cranes cranks cranky
cranny crated crater crates cravat craved craven craves crawls crawly crayon crazed crazes creaks
creaky creams creamy crease create creche credit credos creeds creeks creels creeps creepy creole
crepes crests crewed crewel cricks criers crimes crimps cringe crises crisis crisps crispy
critic croaks croaky crocks crocus crofts crones crooks croons crotch crouch croups crowds crowed
crowns cruder cruets cruise crumbs crumby crummy crunch crusts crusty crutch cruxes crying crypts
cubing cubism cubist cubits cuboid cuckoo cuddle cuddly cudgel cuffed culled cumins cupful cupids
cupola cupped curacy curare curate curbed curdle curfew curing curios curled curler curlew cursed
curses cursor curtly curtsy curved curves cussed cusses custom cutely cutest cutesy cutlet cutoff
cutout cutter cyborg cycled cycles cyclic cygnet cymbal cynics cypher dabbed dabble dactyl daemon
dafter dagger dahlia dainty damage damask dammed damned damped dampen damper damply damsel damson
danced dancer dances dander dandle danger dangle danish danker dapper dapple daring darken darker
darkly darned darner darted darter dashed dasher dashes dating dative daubed dauber daunts dawdle
dawned daybed dazing dazzle deacon deaden deadly deafen dealer dearer dearly dearth deaths debark
debars debase debate debits debris debtor debugs debunk debuts decade decals decamp decant decays
deceit decent decide decked deckle decode decors decoys decree deduce deduct deeded deejay deemed
deepen deeper deeply deface defame defeat defect defend defers defied defies defile define deform
defray defter deftly defuse degree deigns deject delays delete deltas delude deluge deluxe delved
delves demand demean demise demons demote demure demurs dengue denial denied denier denies denims
denote denser dental dented dentin denude depart depend depict deploy deport depose depots depths
deputy derail deride derive dermal dermis descry desert design desire desist despot detach detail
detain detect deters detest detour deuces device devils devise devoid devote devour devout dewier
dewlap dharma diadem dialed dialog diaper diatom dicing dicker dictum diddle diesel dieted dieter
differ digest digger digits dilate dilute dimmed dimmer dimple dimwit dinars diners dinged dinghy
dingle dining dinned dinner diodes dipole dipped dipper direct direly direst dirges dirndl disarm
disbar discos discus dished dishes dismal dismay disown dispel distal distil disuse dither dittos
divans divers divert divest divide divine diving divots docent docile docked docker docket doctor
dodder dodged dodger dodges dodoes doffed dogged doggie dogleg dogmas doling dollar dolled dollop
dolmen domain doming domino donate dongle donkey donned donors donuts doodad doodle doomed doping
dories dormer dorsal dosage dosing dotage dotard doting dotted double doubly doubts doughs doughy
dourly doused douses dovish dowels dowers downed downer dowser doyens dozens dozing drably drafts
drafty dragon drains drakes dramas draped draper drapes drawer drawls dreads dreams dreamt dreamy
dreary dredge drench dressy driers driest drifts drills drinks drippy drivel driven driver drives
drogue droids droned drones drools droops droopy dropsy drover droves drowns drowse drowsy drudge
druids drunks dryads dryers dryest drying dubbed dubbin ducats ducked dueled duffel duffer dugong
dugout dulcet dulled duller dumber dumbly dumped dumper dunces dunked dunned duping duplex duress
during dusted duster duties duvets dwarfs dwells dyadic dybbuk dyeing dynamo eagled eagles eaglet
earful earned earner earths earthy earwax earwig easels easier easily easing eaters eatery eating
ebbing ebooks echoed echoes eclair eczema eddied eddies edemas edgers edgier edgily edging edible
edicts edited editor eerier eerily efface effect effete effigy effort eggcup egging eggnog egoism
egoist egress egrets eiders eighth eights eighty either ejects elapse elated elates elbows elders
eldest elects eleven elfish elicit elites elixir eloped elopes eluded eludes elvish emails embalm
embank embark embeds embers emblem embody emboss embryo emcees emends emerge emetic emigre emojis
emoted emotes empire employ enable enacts enamel enamor encamp encase encode encore endear ending
endive endows endued endues endure energy enfold engage engine engulf enigma enjoin enjoys enlace
enlist enmesh enmity enough enrage enrich enroll enrols ensign ensile ensued ensues ensure entail
enters entice entire entity entomb entrap entree envied envier envies envoys enzyme eolian equals
equate equine equips equity erased eraser erases erects ermine eroded erodes errand errant errata
erring errors ersatz erupts escape eschew escort escrow espial espied espies esprit essays estate
esteem esters etched etcher etches ethane ethers ethics ethnic etudes eulogy eunuch eureka evaded
evades evened evenly events evicts evilly evince evoked evokes evolve exacts exalts exceed excels
except excess excise excite excuse exempt exerts exhale exhort exhume exiled exiles exists exited
exodus exotic expand expats expect expels expend expert expire export expose extant extend extent
extols extort extras exuded exudes exults eyeful eyeing eyelet eyelid fabled fables fabric facade
facets facial facile facing factor fading faerie failed faints fairer fairly faiths fakers faking
fakirs falcon fallen fallow falser falter family famine famish famous fandom fanged fanned farina
faring farmed farmer farrow fasted fasten faster father fathom fating fatten fatter faucet faults
faulty favors favour fawned faxing fazing fealty feared feasts fecund fedora feeble feebly feeder
feeler feigns feints feisty feline felled feller fellow felons felony female femurs fenced fencer
fences fended fender fennel ferret ferric ferule fervid fervor fescue festal fester fetish fetter
feudal feuded fevers fewest fiance fiasco fibbed fibber fibers fibres fibril fibula fickle fiddle
fiddly fidget fields fiends fierce fiesta fifths fights figure filers filets filial filing filled
filler fillet fillip filmed filter filthy finale finals finder finely finery finest finger finial
fining finish finite finned fiords firing firmed firmer firmly firsts fiscal fished fisher fishes
fisted fitful fitted fitter fixate fixers fixing fixity fizzed fizzes fizzle fjords flabby flacon
flagon flails flairs flaked flakes flambe flamed flames flange flanks flared flares flashy flasks
flatly flaunt flavor flawed flaxen flayed flecks fledge fleece fleecy fleets fleshy flexed flexes
flexor flicks fliers flight flimsy flinch flings flints flinty flirts flirty floats floaty flocks
floods floors floozy floppy floral floras floret florid florin flossy flours floury flouts flowed
flower fluent fluffs fluffy fluids flukes flumes flunks flunky flurry fluted flutes fluxes flyers
flying flyway foaled foamed fobbed fodder fogged foible foiled foists folded folder folios folksy
follow foment fonder fondle fondly fondue fooled footed footer forage forays forbad forbid forced
forces forded forego forest forged forger forges forget forgot forked formal format formed former
fortes forums fossil foster fought fouled fouler foully founds founts fourth foxier foxing foyers
fracas framed framer frames francs franks frappe frauds frayed freaks freaky freely freest freeze
french frenzy fresco friars friary fridge friend frieze fright frigid frills frilly fringe frisks
frisky frizzy frocks frolic fronds fronts frosts frosty froths frothy frowns frowzy frozen frugal
fruits fruity frumpy fryers frying fuddle fudges fueled fugues fulfil fuller fumble fuming funded
fungal fungus funnel furies furled furore furors furred furrow fusing fusion fussed fusses futile
futons future gabbed gabble gabled gables gadfly gadget gaffer gaffes gagged gaggle gaiety gained
gainer gaiter galaxy galena galled galley gallon gallop galore galosh gambit gamble gambol gamely
gamers gamete gamine gaming gamins gammas gammon gamuts gander ganged gannet gantry gaping garage
garbed garble garden gargle garish garlic garner garnet garret garter gasbag gashed gashes gasket
gasped gassed gather gating gators gauche gaucho gauged gauges gavels gawked gazebo gazing gazump
geared geckos geezer geisha gelato gelded gelled gender genera genial genies genius genome genres
gentle gently gentry geodes gerbil gerund gewgaw geyser ghetto ghosts ghouls giants gibber gibbet
gibbon gibing giblet gifted giggle giggly gigolo gilded gilder gimbal gimlet ginger ginkgo girded
girder girdle girths givens givers giving glacis glades gladly glamor glance glands glared glares
glassy glazed glazer glazes gleams gleans glibly glided glider glides glints glitch glitzy gloats
global globes glooms gloomy glossy gloved gloves glowed glower gluing glumly gluten glyphs gnarls
gnarly gnawed gnomes gnomic goaded goalie goatee gobbet gobble goblet goblin godson goggle goiter
golden golems golfed golfer goners goober goodie goodly goofed google googly googol gooier gopher
gorged gorges gorgon gorier goring gospel gossip gotcha gothic gotten gouged gouges gourds govern
gowned graced graces graded grader grades grafts grails grains grainy grands grange granny grants
grapes graphs grasps grassy grated grater grates gratin gratis gravel graven graver graves gravid
grayed grayer grazed grazer grazes grease greasy greats grebes greedy greens greets greyed griefs
grieve grifts grille grills grimes grimly grinds griped gripes grippe grisly gritty groans groats
grocer groggy groins grooms groove groovy groped gropes grotto grotty grouch ground groups grouse
grouts grovel groves grower growls growth grubby grudge gruels grumps grumpy grunge grungy grunts
guards guavas guests guffaw guided guides guilds guiles guilts guilty guinea guises guitar gulled
gullet gulped gumbos gummed gunman gunmen gunned gunner gurgle gurney gushed gusher gushes gusset
gusted gutted gutter guzzle gyping gypsum gyrate habits hacked hacker hackle haggis haggle haikus
hailed hairdo hallow haloed haloes halted halter halvah halved halves hamlet hammed hammer hamper
handed handle hangar hanged hanger hangup hanker hansom happen harass harbor harden harder hardly
haring harked harken harmed harped harper harrow hashed hashes hassle hasted hasten hastes hatbox
haters hatful hating hatpin hatred hatted hatter hauled hauler haunch haunts havens having hawked
hawker hawser haymow hazard hazels hazier hazily hazing headed header healed healer health heaped
hearer hearse hearth hearts hearty heated heater heaths heaved heaven heaves heckle hectic hector
hedged hedges heeded heeled heifer height heists helium hellos helmed helmet helped helper hemmed
hempen hennas herald herbal herded herder hereby herein hereof heresy hereto hermit hernia heroes
heroic heroin herons herpes hewers hewing hexane hexing heyday hiatus hiccup hickey hidden hiding
higher highly hijack hikers hiking hinder hinged hinges hinted hipped hipper hippie hippos hiring
hissed hisses hither hoagie hoards hoarse hoaxed hoaxer hoaxes hobbit hobble hobnob hoboes hocked
hockey hoeing hogged hoists holder holdup holier holing holler hollow homage hombre homely homers
homier homily homing hominy honcho honest honeys honing honked honors honour hooded hoodie hoodoo
hoofed hookah hooked hookup hooped hoopla hoopoe hooray hooted hooter hoover hooves hoping hopped
hopper hordes horned hornet horrid horror horsed horses horsey hosier hosing hosted hostel hotbed
hotdog hotels hotpot hotter hounds hourly housed houses hovels hovers howdah howled howler hubbub
hubcap hubris huddle huffed hugely hugest hugged hulked hulled humane humans humble humbly humbug
hummed hummer hummus humors humour humped hunger hungry hunker hunted hunter hurdle hurled hurler
hurrah hurray hurtle hushed hushes husked husker hussar hustle hybrid hydras hyenas hymnal hyphen
hyping hyssop iambic ibexes ibises icebox icecap icicle iciest icings iconic ideals ideate idiocy
idioms idiots idlers idlest idling idylls igloos ignite ignore iguana imaged images imbibe imbued
imbues immune immure impact impair impala impale impart impede impels impend impish import impose
impost impugn impure impute inborn inbred incest inched inches incise incite income incurs indeed
indent indict indigo indoor induce induct infamy infant infect infers infest infill infirm inflow
influx inform infuse ingest ingots inhale inhere inject injure injury inkier inking inkjet inkpot
inlaid inland inlays inlets inmate inmost innate inning inputs inroad inrush insane inseam insect
insert insets inside insist insole instal instep instil insult insure intact intake intend intent
intern inters intone intros intuit invade invent invert invest invite invoke inward iodide iodine
ionize ipecac ireful irises irking ironed ironic island islets isobar isomer issued issuer issues
italic itched itches itself jabbed jabber jabots jackal jacked jacket jading jagged jaguar jailed
jailer jalopy jammed jammer jangle japing jargon jarred jasper jaunts jaunty jawing jazzed jazzes
jeered jejune jelled jerboa jerked jerkin jersey jested jester jetsam jetted jewels jibing jigged
jigger jiggle jigsaw jilted jingle jinxed jinxes jitney jitter jiving jobbed jobber jockey jocose
jocund jogged jogger joggle joined joiner joints joists jokers joking jolted joshed joshes jostle
jotted jotter joules jounce jousts jovial joyful joyous judged judges jugful juggle juiced juicer
juices jujube juleps jumble jumbos jumped jumper jungle junior junked junker junket juntas juries
jurist jurors justly jutted kabobs kaftan kaiser kaolin kapoks karate karats kayaks kazoos kebabs
keeled keened keener keenly keeper kelvin kennel kernel ketone kettle keying keypad kibble kibitz
kibosh kicked kicker kidded kidder kiddie kidnap kidney killed killer kilted kilter kimchi kimono
kinder kindle kindly kingly kinked kiosks kipper kirsch kismet kissed kisser kisses kitbag kiting
kitsch kitted kitten knacks knaves kneads kneels knells knifed knifes knight knives knobby knocks
knolls knotty koalas kosher kowtow kraken krills labels labial labile labors labour lacier lacing
lacked lackey lactic lacuna ladder laddie ladies lading ladled ladles lagers lagged lagoon lairds
lambda lamely lament lamest lamina laming lammed lanced lancer lances lancet landau landed lander
lapdog lapped lapsed lapses laptop larded larder larger lariat larked larvae larval larvas larynx
lasers lashed lashes lasses lassos lasted lastly lately latent latest lather lathes latkes latter
lattes lauded laughs launch laurel lavage lavish lawful lawman lawyer laxity layers laying layman
laymen layoff layout layups lazier lazily lazing leaded leaden leader leafed league leaked leaned
leaner leaped learns learnt leased leases leaved leaven leaves lecher ledger ledges leered leeway
legacy legate legato legend legged legion legume lemons lemurs lender length lenses lentil lepers
lesion lessee lessen lesser lesson lessor lethal letter letups levees levels levers levied levies
levity lewdly liable liaise libels libido lichen licked lidded lifers lifted lifter ligand lights
likely likens liking lilacs lilies lilted limber limbos liming limits limned limped limpet limpid
limply lineal linear linens liners lineup linger lingos lining linked linker linkup linnet lintel
lipids lipped liquid liquor lisped lissom listed listen litany liters lither litmus litres litter
little lively livens livers livery living lizard llamas loaded loader loafed loafer loaned loaner
loathe loaves lobbed locale locals locate loches locked locker locket lockup locust lodged lodger
lodges lofted logged logger logins logjam loiter lolled lonely loners longed longer loofah looked
looker lookup loomed looped loosed loosen looser looses looted looter loping lopped loquat lorded
lordly losers losing losses lotion lottos louder loudly lounge loupes louver louvre lovely lovers
loving lowers lowest lowing lubber lucent lucked lugged lugger lulled lumbar lumber lumens lummox
lumped lunacy lunged lunges lupine lupins luring lurked lurker lusher lushly lusted luster lustre
luxury lyceum lychee lynxes lyrics macaws macron macros madame madams madcap madden madder madman
madmen madras mafias maggot magics magmas magnet magnum magpie mahout maiden mailed mailer maimed
mainly majors makers makeup making malady malice malign mallet mallow malted mambas mambos mammal
mammas mammon manage manful manger mangle mangos maniac manias manila manioc manned manner manors
manses mantas mantel mantis mantle mantra manual manure maples mapped mapper maraca maraud marble
margin marina marine marked marker market markup marlin marmot maroon marque marred marrow marshy
marten martin martyr marvel mascot masers mashed masher mashes masked masons masque massed masses
massif masted master mastic mating matins matrix matron matted matter mattes mature mauled mauves
maxims mayday mayfly mayhem mayors meadow meager meagre meaner meanie meanly measly medals meddle
medial median medics medium medlar medley medusa meeker meekly melded melees mellow melody melons
melted member memoir memory menace menage mended mender menhir menial mental mentor meowed mercer
merely merest merged merger merges merino merits merlin merlot merman mescal meshed meshes mesial
mesons messed messes metals meteor meters method methyl metier meting metres metric metros mettle
mewing mewled miasma micron midair midday midden middle midrib midway miffed mighty mikado milady
milder mildew mildly milieu milked milker milled miller millet mimics miming mimosa minced mincer
minces minded minder miners mingle minims mining minion minnow minors minted minuet minute minxes
mirage miring mirror miscue misers misery misfit mishap mishit mislay misled missal missed misses
missus misted mister misuse miters mitres mitten mixers mixing mizzen moaned moated mobbed mobile
mochas mocked mocker models modems modern modest modify modish module modulo moguls mohair moiety
molars molded molder molest molted molten moment monger monkey months mooing mooned moored mooted
mopeds moping mopped moppet morale morals morass morbid morels morgue morose morphs morrow morsel
mortal mortar mosaic mosque mossed mosses mostly motels motets mother motifs motile motion motive
motley motors mottle mottos moulds mouldy moults mounds mounts mourns moused mouser mouses mousse
mouths mouthy movers movies moving mowers mowing mucked mucous mudded muddle muesli muffed muffin
muffle muftis mugged mugger mukluk mullah mulled mullet mumble mummer murals murder murmur muscat
muscle museum mushed musher mushes musing musket muskox muslin mussed mussel musses muster mutant
mutate mutely muting mutiny mutter mutton mutual muumuu muzzle myopia myopic myriad myrtle myself
mystic mythic nabbed nabobs nachos nadirs nagged naiads nailed namely naming napalm napkin napped
narrow nation native natter nature naught nausea navels navies nearby neared nearer nearly neaten
neater neatly nebula necked nectar needed needle negate neighs nephew nerved nerves nested nestle
nether netted nettle neural neuron neuter newbie newels newest newton niacin nibble nicely nicest
nicety niches nicked nickel nieces niggle nights nimble nimbly nimbus ninety ninjas ninths nipped
nipper nipple nitric nitwit nixing nobble nobler nobles nobody nodded nodule noggin noised noises
nomads noodle nooses normal nosier nosily nosing notary notate notice notify noting notion nougat
nought novels novena novice noways nozzle nuance nubbin nuclei nudged nudges nudism nudist nudity
nugget nuking numbed number numbly nursed nurses nutmeg nutria nuzzle nylons nymphs oafish oaring
obeyed object oblate oblige oblong oboist obsess obtain obtuse occult occupy occurs oceans ocelot
ochers ochres octane octave octavo octets ocular oddest oddity odious odours offers office offing
offish offset ogives ogling ogress oilcan oilers oilier oiling oinked okapis okayed oldest oldies
oldish olives omegas omelet onions online onrush onsets onside onward onyxes oodles oozing opaque
opened opener openly operas opiate opines oppose optics optima opting option oracle orally orange
orates orator orbits orchid ordain ordeal orders ordure organs oriels orient origin oriole orison
ornate ornery orphan oryxes osiers osmium osprey ossify ostler others otters ounces ousted ouster
outage outbid outcry outdid outfit outfox outing outlaw outlay outlet output outran outrun outset
outwit overdo overly ovoids ovules owlets owlish owners owning oxbows oxcart oxford oxides oxtail
oxygen oyster pacers pacify pacing packed packer packet padded paddle padres paeans paella pagans
pagers paging pagoda pained paints paired palace palate palest paling palish palled pallet pallid
pallor palmed paltry pampas pamper panama pandas pander panels panics panned panted pantry papacy
papaya papers papery parade parcel pardon parent parers pariah paring parish parity parkas parked
parlay parley parlor parody parole parrot parsec parsed parser parses parson parted partly pashas
passed passer passes pastas pasted pastel pastes pastor pastry patchy patent pathos patina patios
patois patrol patron patted patter paunch pauper paused pauses pavane paving pawing pawned pawpaw
payday payees payers paying payoff payout peachy peahen peaked pealed peanut pearls pearly pebble
pebbly pecans pecked pectin pedals pedant peddle pedlar peeing peeked peeled peeler peeped peeper
peered peeved peeves peewee pegged pellet pelmet pelted pelvic pelvis pencil penman penned pennon
penury people pepped pepper pepsin perils period perish perked permed permit person pertly peruse
peseta pester pestle pestos petals petard petite petrel petrol petted pewter phased phases phenol
phlegm phloem phobia phobic phoebe phoned phones phoney phonic photon photos phrase phylum physic
pianos piazza pickax picked picker picket pickle pickup picnic picots pidgin pieced pieces pierce
piffle pigeon pigged piglet pigpen pigsty pilafs pilfer piling pillar pillow pilots pimple pimply
pincer pineal pinged pining pinion pinked pinker pinkie pinned pintos pinups pipers piping pipits
pippin piqued piques piquet piracy pirate pistil pistol piston pitied pities pitman pitons pitted
pivots pixels pixies pizzas placed places placid plague plaice plaids plains plaint plaits planar
planed planer planes planet planks plants plaque plasma plated platen plates played player plazas
pleads please pleats pledge plenty plenum pleura plexus pliant pliers plight plinth plonks plough
plover plowed plucks plucky plugin plumbs plumed plumes plummy plumps plunge plunks plural plushy
plying pocket podded podium poetic poetry pogrom points pointy poised poises poison pokers poking
police policy poling polish polite polity polkas polled pollen polyps pomade pomelo pommel pompom
poncho ponder ponies poodle pooled poorer poorly popgun poplar poplin popped popper poppet popups
poring porker porous portal ported porter portly posers poseur posher posies posing posits posses
possum postal posted poster potash potato potent potion potpie potted potter pounce pounds poured
pourer pouted powder powers powwow praise prance pranks prawns prayed prayer preach precis preens
prefab prefer prefix prelim premix prepay preppy preset presto pretty preyed priced prices pricey
pricks prided prides priest primal primed primer primes primly primps prince prints priors priory
prisms prison prissy privet prized prizes probed probes profit prolix promos prompt prongs pronto
proofs propel proper proses proton proved proven proves prowls prudes pruned pruner prunes prying
psalms pseudo psyche public pucker puddle pueblo puffed puffer puffin pulled pulley pulped pulpit
pulsar pulsed pulses pumice pummel pumped punchy pundit punier punish punned punnet punted punter
pupate pupils puppet pureed purees purely purest purged purges purify purism purist purity purled
purple purred pursed purser purses pursue purvey pushed pusher pushes pushup putrid putsch putter
puzzle pylons python quacks quaffs quahog quails quaint quaked quaker quakes qualms quanta quarks
quarry quarto quarts quartz quasar quaver queasy queens quells quench quests queued queues quiche
quiets quills quilts quince quinoa quires quirks quirky quiver quizes quoits quorum quotas quoted
quotes rabbet rabbis rabbit rabble rabies raceme racers racial racier racing racism racist racked
racket racoon radars radial radian radios radish radium radius raffia raffle rafted rafter ragbag
ragged raging raglan ragout ragtag raided raider railed rained raised raises raisin rajahs raking
rakish ramble ramens ramify ramjet rammed ramped ramrod rancid rancor random ranged ranger ranges
ranked rankle ransom ranted ranter rapier rapine rapped rapper raptor rarefy rarely rarest rarity
rascal rasher rashes rashly rasped raster raters rather ratify rating ration ratios rattan ratted
rattle ravage ravels ravens ravine raving ravish rawest rayons razing razors razzed razzes reacts
reader really realms realty reamed reamer reaped reaper reared rearms reason rebate rebels rebids
rebind reboot reborn rebuff rebuke rebuts recall recant recaps recast recede recent recess recipe
recite reckon recode recoil record recoup rectal rector recurs redact redden redder redeem redial
redoes redone redraw redrew reduce reecho reedit reefed reefer reeked reeled refers refill refine
refits reflex reflux refold reform refuel refuge refund refuse refute regain regale regard regent
reggae regime region regret regrew regrow rehabs rehash rehear reheat rehire reigns reined reject
rejoin relate relays relent relics relied relief relies reline relish relive reload remade remain
remake remand remark remedy remelt remind remiss remits remold remora remote remove rename render
renege renews rennet renown rental rented renter reopen repack repaid repair repast repave repays
repeal repeat repels repent repine replay report repose repute reread reruns resale rescan rescue
reseal reseat reseed resell resend resent resets reside resign resins resist resits resize resold
resole resort rested result resume retail retain retake retell retest retina retire retold retook
retool retort retune return retype reused reuses revamp reveal revels reverb revere revert review
revile revise revive revoke revolt revues revved reward rewind rewire reword rework rewrap rhesus
rheumy rhinos rhymed rhymer rhymes rhythm ribald ribbed ribbon richer riches richly ridden riddle
riders ridged ridges riding riffed riffle rifled rifles rigged rigger rights rigors rigour riling
rimmed ringed ringer rinsed rinses rioted rioter ripens ripest ripoff ripped ripper ripple risers
rising risked risque ritual rivals rivers rivets roadie roamed roamer roared roasts robbed robber
robing robins robots robust rocked rocker rocket rococo rodent rodeos rogues roiled rolled roller
romped romper rondos roofed roofer rookie roomed roosts rooted roping rosary rosier rosily rosins
roster rotary rotate rotors rotted rotten rotter rotund rouble rouged rouges rounds roused rouses
routed router routes rovers roving rowans rowels rowers rowing royals rubato rubbed rubber rubble
rubies rubles rubric ruckus rudder rudely rudest rueful ruffed ruffle rugged ruined rulers ruling
rumbas rumble rumors rumour rumple rumpus runlet runnel runner runoff runups runway rupees rushed
rushes russet rusted rustic rustle rutted sabers sables sabots sabres sachet sacked sacred sadden
sadder saddle sadism sadist safari safely safest safety sagely sagged sailed sailor saints salaam
salads salami salary saline saliva sallow salmon salons saloon salsas salted salter salute salved
salver salves salvos sambas samosa sampan sample sandal sanded sander sanely sanest sanity sapped
sapper sarong sashay sashed sashes sassed sasses sateen sating satire satrap satyrs sauced saucer
sauces saunas sautes savage savant savers saving savior savors savory savour sawing sawyer saying
scabby scalar scalds scaled scales scalps scampi scamps scanty scarab scarce scared scares scarfs
scarps scenes scenic scents schema scheme schism schist schlep school schuss scions scoffs scolds
scones scoops scoots scoped scopes scorch scored scorer scores scorns scotch scours scouts scowls
scrams scrape scraps scrawl scream screed screen screes screws screwy scribe scrimp scrims scrips
script scroll scrubs scruff scrums scubas scuffs sculls sculpt scummy scurry scurvy scythe seabed
sealed sealer seaman seamed seamen seance search seared season seated seaway secant secede second
secret sector secure sedans sedate sedges seduce seeded seeder seeing seeker seemed seemly seeped
seesaw seethe seized seizes seldom select selfie seller selves senate sender senile senior sensed
senses sensor sentry sepals sepias sepsis septet septic sequel sequin serape seraph serene serges
serial series serifs sermon serums serval served server serves servos sesame settee setter settle
setups sevens severe severs sewage sewers sewing sexism sexist sextet sexton sexual shabby shacks
shaded shades shadow shafts shaggy shaken shaker shakes shales shalom shaman shamed shames shandy
shanks shanty shaped shaper shapes shards shared sharer shares sharks sharps shaved shaven shaver
shaves shawls sheafs shears sheath sheens sheers sheets sheikh sheiks shekel shells shelve sherpa
sherry shield shifts shifty shills shimmy shined shiner shines shinny shires shirks shirts shirty
shiver shoals shocks shoddy shogun shooed shoots shored shores shorts shorty should shouts shoved
shovel shoves showed shower shrank shreds shrewd shrews shriek shrift shrike shrill shrimp shrine
shrink shrive shroud shrubs shrugs shrunk shtick shucks shunts shyest sicken sicker sickle sickly
siding sidled sidles sieged sieges sienna sierra siesta sieved sieves sifted sifter sighed sights
sigils sigmas signal signed signer signet silage silent silica silken silted silver simian simile
simmer simper simple simply sinews sinewy sinful singed singer singes single singly sinker sinned
sinner siphon sipped sirens siring sirrah sisals sister sitars sitcom siting sitter sixths sizing
sizzle skated skater skates skeins sketch skewed skewer skiers skiffs skiing skills skimps skimpy
skinks skinny skirts skivvy skulks skulls skunks skycap skyway slacks slaked slakes slalom slangs
slangy slants slated slates slaver slaves slayer sleaze sleazy sledge sleeps sleepy sleets sleety
sleeve sleigh sleuth slewed sliced slicer slices slicks slider slides slight slimed slimes slings
slinks slinky slippy sliver slogan sloops sloped slopes sloppy sloths slouch slough sloven slowed
slower slowly sludge sludgy sluice slumps slurps slurry slushy slyest smacks smarmy smarts smarty
smears smeary smells smelly smelts smiled smiles smiley smirch smirks smites smiths smithy smocks
smoggy smoked smoker smokes smooch smooth smudge smudgy smugly snacks snafus snails snaked snakes
snappy snared snares snarky snarls snatch snazzy sneaks sneaky sneers sneeze sniffs sniffy sniped
sniper snipes snippy snitch snivel snobby snoops snoopy snoots snooty snooze snored snorer snores
snorts snotty snouts snowed snuffs snugly soaked soaped soared sobbed sobers soccer social socked
socket sodded sodden sodium soffit soften softer softie softly soiled soiree solace solder solely
solemn solids soling soloed solute solved solver solves somber sombre sonars sonata sonnet sooner
sooted soothe sopped sorbet sordid sorely sorest sorrel sorrow sorted sorter sortie sought sounds
source soured sourer sourly soused souses soviet sowers sowing spaced spacer spaces spacey spaded
spades spanks spared sparer spares sparks sparse spasms spates spathe spawns spayed speaks spears
specks speech speeds speedy spells spends spewed sphere sphinx spiced spices spider spiels spiffy
spigot spiked spikes spills spinal spined spines spinet spiral spired spires spirit spited spites
splash splats splays spleen splice spline splint splits splosh spoils spoilt spoken spokes sponge
spongy spoofs spooks spooky spools spoons spoors spores sports sporty spotty spouse spouts sprain
sprang sprats sprawl sprays spread sprees sprier sprigs spring sprint sprite spritz sprout spruce
sprung spryly spunky spurge spurns spurts sputum spying squabs squads squall square squash squats
squawk squeak squeal squibs squids squint squire squirm squirt squish stable stably stacks stadia
staffs staged stages stains stairs staked stakes staled staler stales stalks stalls stamen stamps
stance stanch stands stanza staple starch stared stares starry starts starve stasis stated states
static statue status staved staves stayed steads steady steaks steals steams steamy steeds steels
steely steeps steers steins stench steppe stereo sterns sterol stewed sticks sticky stiffs stifle
stigma stiles stills stilts stings stingy stinks stinky stints stitch stoats stocks stocky stodge
stodgy stogie stoics stoked stoker stokes stolen stoles stolid stomps stoned stones stooge stools
stoops stored stores storks storms stormy stouts stoves stowed strafe strain strait strand straps
strata straws strays streak stream street stress strewn strews strict stride strife strike string
stripe strips stripy strive strobe strode stroke stroll strong strops strove struck strums strung
struts stubby stucco studio stuffs stuffy stumps stumpy stunts stupid stupor sturdy styled styles
stylus stymie suaver subbed subdue sublet submit suborn subset subtle subtly suburb subway succor
sucked sucker suckle sudden suffer suffix sugars sugary suited suites suitor sulfur sulked sullen
sultan sultry sumacs summed summer summit summon sundae sunder sundew sundry sunken sunlit sunned
sunset suntan superb supers supine supped supper supple supply surely surest surety surfed surfer
surged surges surrey surtax survey sutras suture svelte swains swales swamis swamps swampy swanky
swards swarms swatch swathe swaths swayed swears sweats sweaty swedes sweeps sweets swells swerve
swifts swills swings swiped swipes swirls swirly switch swivel swoons swoops swoosh swords sylphs
sylvan symbol synced synods syntax synths syrups syrupy system tabard tabbed tabled tables tablet
taboos tabors tacked tackle tactic tagged tagger tahini tailed tailor taints takers taking talcum
talent talked talker taller tallow talons tamale tamely tamers tamest taming tamped tamper tandem
tangle tangos tanked tanker tanned tanner tannic tannin tapers taping tapirs tapped tapper tappet
target tariff tarmac tarots tarpon tarred tartan tartar tartly tasers tasked tassel tasted taster
tastes tatami tatted tatter tattle tattoo taught taunts tauten tauter tautly tavern tawdry taxied
taxing teabag teacup teamed teapot teased teasel teaser teases teches techie techno tedium teeing
teemed teensy teepee teeter teethe teller temper temple tempos tempts tenant tended tender tendon
tenets tenner tennis tenons tenors tenpin tensed tenser tenses tensor tented tenths tenure tepees
tercet termed termly terror terser tested tester tetchy tether texted thanes thanks thatch thawed
thefts theirs theism theist themed themes thence theory theses thesis thetas thieve thighs things
thingy thinks thinly thirds thirst thirty thongs thorax thorns thorny though thrall thrash thread
threat threes thresh thrice thrift thrill thrive throat throbs throes throne throng thrown throws
thrums thrush thrust thumbs thumps thwack thwart thymes thymus tiaras tibias ticked ticker ticket
tickle tidbit tidied tidier tidies tidily tiding tiered tiffin tigers tights tildes tilers tiling
tilled tiller tilted timber timbre timely timers timing tinder tinged tinges tingle tingly tinier
tinker tinkle tinned tinsel tinted tipped tipper tippet tipple tiptoe tiptop tirade tiring tissue
titans titbit tithed tithes titled titles titter tittle toasts tobies tocsin toddle toecap toeing
toffee toggle toiled toiler toilet tokens tolled tomato tomboy tomcat tomtit toners tongue tonics
toning tonnes tonsil tooled tooted toothy tootle topics topped topper topple toques torpid torpor
torque torrid torsos tossed tosses tossup totals totems toting totted totter toucan touche touchy
toupee toured tousle touted toward towels towers towing townie toxins toying traced tracer traces
tracks tracts traded trader trades tragic trails trains traits tramps trance trashy trauma travel
trawls treads treats treaty treble tremor trench trends trendy triads triage trials tribal tribes
trices tricks tricky tricot trifle trikes trilby trills trimly triped tripes triple triply tripod
trivet trivia troche troika trolls tromps troops tropes trophy tropic trough troupe trouts troved
troves trowel truant truces trucks trudge truest truism trumps trunks trusts trusty truths trying
tryout trysts tsetse tubers tubful tucked tucker tufted tugged tulips tumble tumors tumour tumult
tundra tuners tunics tuning tunnel turban turbid turbos turbot tureen turfed turgid turkey turned
turner turnip turret turtle tusked tusker tussle tutors tutted tuxedo twangs tweaks tweeds tweedy
tweets tweeze twelve twenty twerps twiggy twills twined twines twinge twirls twirly twists twisty
twitch tycoon typify typing typist tyrant udders uglier ulcers ullage umbers umbras umlaut umpire
unable unbend unbent unbind unbolt unborn unclad uncles unclip unclog uncoil uncool uncork uncurl
undead undies undoes undone unduly unease uneasy uneven unfair unfits unfold unfurl unhand unholy
unhook unhurt unions unique unisex unison united unites unjust unkind unlace unless unlike unload
unlock unmade unmake unmask unpack unpaid unpick unpins unplug unread unreal unrest unripe unroll
unruly unsafe unsaid unseal unseat unseen unshod unsnap unsold unstop unsung unsure untidy untied
unties untold untrue unused unveil unwary unwell unwind unwise unworn unwrap unzips upbeat update
upends upheld uphill uphold upkeep upland uplift uplink upload upmost uppers uppish uppity uprate
uproar uproot upsets upshot upside uptake uptick uptown upturn upward upwind urbane urchin ureter
urgent urging urinal ursine usable usages useful ushers usurer usurps uterus utmost utopia utters
uvular vacant vacate vacuum vagary vaguer vainer vainly valets valise valley valors valour valued
valuer values valves vamped vandal vanish vanity vapors vapour varied varies varlet vassal vaster
vastly vaults vaunts vector veered vegans veggie veiled veined vellum velour velvet vended vendor
veneer venial venoms venous vented venues verbal verged verger verges verify verily verity vermin
vernal versed verses versus vertex vesper vessel vestal vested vestry vetoed vetoes vetted vexing
viable vicars victim victor vicuna videos viewed viewer vigils vigors vigour viking vilely vilest
vilify villas vinyls violas violet violin vipers virago virgin virile virtue visage viscid vision
visits visors vistas visual vitals vivace vivify vixens vizier vocals vodkas vogues voiced voices
voided volley volume volute vomits voodoo vortex votary voters voting votive vowels vowing voyage
voyeur vulgar wadded waddle waders wading wafers waffle wafted wagers wagged waggle waging wagons
wailed waists waited waiter waived waiver waives wakens waking walked walker walkup walled wallet
wallop wallow walnut walrus wampum wander wangle waning wanted wanton wapiti warble warded warden
warder warier warily warmed warmer warmly warmth warmup warned warped warred warren wasabi washed
washer washes wasted waster wastes waters watery wattle wavers wavier waving waxier waxing waylay
weaken weaker weakly wealth weaned weapon wearer weasel weaved weaver weaves webbed webcam wedded
wedged wedges weeded weeder weekly weeper weevil weight weirdo welded welder welkin welled welted
welter wended wetted wetter whacks whaled whaler whales whammy wharfs wheats wheels wheeze wheezy
whelks whelps whence wherry whiffs whilst whimsy whined whiner whines whinge whinny whirls whisks
whisky whiten whiter whites wholes wholly whoops whoosh whorls wicked wicker wicket widely widens
widest widget widows widths wields wiener wifely wigged wiggle wiggly wights wigwam wilder wildly
wilful wilier wiling willed willow wilted wimple winced winces winded window windup winery winged
winger winked winkle winner winnow winter wintry wipers wiping wirier wiring wisdom wisely wisest
wished wishes withal wither within witted wizard wobble wobbly woeful wolfed wolves wombat wonder
wonted wonton wooded wooden woodsy woofed woofer wooing woolen woolly worded worked worker workup
worlds wormed worsen worthy wounds wowing wracks wraith wrasse wreaks wreath wrecks wrench wrests
wretch wright wrings wrists writer writes writhe wrongs wyvern yachts yahoos yakked yammer yanked
yapped yarrow yawing yawned yearly yearns yeasts yeasty yelled yellow yelped yeoman yeomen yields
yipped yippee yodels yogurt yokels yoking yonder youths yowled yuccas yuppie zagged zander zanier
zapped zapper zealot zebras zenith zephyr zeroed zeroes zeroth zested zester zigged zigzag zinged
zinger zinnia zipped zipper zircon zither zodiac zombie zoning zoomed zygote
