abbe abed abet able ably abut aced aces ache achy acid acme acne acre acts adds adze aeon aery afar
afro agar aged ages agog ague ahem ahoy aide aids ails aims airs airy ajar akin alas alee ales alga
alit ally alms aloe alps also alto alum amen amid ammo amok amps anew ankh anon ante anti ants aped
apes apex apps apse aqua arch arcs area aria arid arks arms army arts arty ashy asks asps atom atop
auks aunt aura auto aver avid avow away awed awes awls awry axed axel axes axis axle axon ayes babe
baby back bade bags bail bait bake bald bale balk ball balm band bane bang bank bans barb bard bare
bark barn bars base bash bask bass bath bats bawl bays bead beak beam bean bear beat beau beck beds
beef been beep beer bees beet begs bell belt bend bent berg berm best beta bets bevy bias bibs bide
bids bier biff bike bile bilk bill bind bins bird bite bits blab blah bled blew blip blob bloc blog
blot blow blue blur boar boas boat bobs bode bods body bogs boil bold bolo bolt bomb bond bone bong
bony book boom boon boor boos boot bops bore born boss both bots bout bowl bows boxy boys bozo brad
brag bran bras brat bray bred brew brie brig brim brio bros brow buck buds buff bugs bulb bulk bull
bump bums bunk buns bunt buoy burg burl burn burp burr burs bury bush busk bust busy butt buys buzz
byes byre byte cabs cads cafe cage cake calf calk call calm came camp cams cane cans cant cape capo
caps carb card care carp cars cart case cash cask cast cats cave cede cell cent chai chap char chat
chef chew chia chic chin chip chit chop chow chug chum ciao cite city clad clam clan clap claw clay
clef clip clod clog clot cloy club clue coal coat coax cobs cock coda code cods coed cogs coho coif
coil coin coir coke cola cold colt coma comb come cone cons cony cook cool coop coos coot cope cops
copy cord core cork corm corn cost cosy cots cove cowl cows cozy crab crag cram craw crew crib crop
crow crud crux cube cubs cuds cued cues cuff cull cult cups curb curd cure curl curs curt cusp cuss
cute cuts cyan cyst czar dabs dace dado dads daft dais dale dame damn damp dams dank dare dark darn
dart dash data date daub dawn days daze dead deaf deal dean dear debt deck deed deem deep deer deft
defy deli dell demo dens dent deny desk dews dewy dhow dial dice died dies diet digs dill dime dims
dine ding dins dint dips dire dirk dirt disc dish disk diss ditz diva dive dock docs dodo doer does
doff dogs dojo dole doll dolt dome done dons doom door dope dopy dork dorm dory dosa dose dote doth
dots dour dove down doze dozy drab drag dram drat draw dray drew drip drop drub drug drum dual dubs
duck duct dude duds duel dues duet duke dull duly dumb dump dune dung dunk duns duos dupe dusk dust
duty dyad dyed dyer dyes each earl earn ears ease east easy eats eave ebbs echo ecru eddy edge edgy
edit eels eery eggs egos eked elks ells elms else emit emus ends envy eons epee epic eras ergo errs
espy etch euro even ever eves evil ewer ewes exam exec exit expo eyed eyes face fact fade fads fail
fain fair fake fall fame fang fans fare farm fast fate fats faun faux fave fawn faze fear feat feed
feel fees feet fell felt fend fens fern fess fest feta fete feud fiat fibs fief fife figs file fill
film find fine fins fire firm firs fish fist fits five fizz flag flak flan flap flat flaw flay flea
fled flee flew flex flip flit floe flog flop flow flub flue flux foal foam fobs foes fogs fogy foil
fold folk fond font food fool foot fops ford fore fork form fort foul four fowl foxy frat fray free
fret frog from fuel full fume fund funk furl furs fury fuse fuss fuzz gabs gaff gaga gags gain gait
gala gale gall gals game gamy gang gaol gape gaps garb gash gasp gate gave gawk gays gaze gear geek
geld gels gems gene gent germ gets ghee gibe gift gigs gild gill gilt gins gird girl gist give glad
glam glee glen glib glob glop glow glue glug glum glut gnat gnaw gnus goad goal goat gobs gods goer
goes gold golf gone gong good goof goon goop gore gory gosh goth gout gown grab grad gram gray grew
grey grid grim grin grip grit grog grow grub gulf gull gulp gums gunk guns guru gush gust guts guys
gyms hack haft hags hail hair hajj hake hale half hall halo halt hams hand hang hank hard hare hark
harm harp hart hash hasp hate hath hats haul have hawk haws hays haze hazy head heal heap hear heat
heck heed heel heft heir held hell helm help hemp hems hens herb herd here hero hers hewn hews hick
hide hied high hike hill hilt hind hint hips hire hiss hits hive hiya hoax hobo hobs hock hods hoed
hoes hogs hold hole holy home hone honk hood hoof hook hoop hoot hope hops horn hose host hour howl
hubs hued hues huff huge hugs hulk hull hump hums hung hunk hunt hurl hurt hush husk huts hymn hype
iamb ibex ibis iced icer ices icky icon idea idle idly idol iffy ills imam imps inch info inks inky
inns into ions iota iris irks iron isle itch item jabs jack jade jags jail jamb jams jape jars jaws
jays jazz jean jeep jeer jell jerk jest jets jibe jiff jigs jilt jinn jinx jive jobs jock joey jogs
join joke jolt josh jots jowl joys judo jugs jump junk jury just jute juts kale kart keel keen keep
kegs kelp kepi kept kerb kern keys kick kids kill kiln kilo kilt kind king kink kirk kiss kite kith
kits kiwi knee knew knit knob knot know koan kook labs lace lack lacy lade lads lady lags laic laid
lain lair lake lama lamb lame lamp lams land lane lank laps lard lark lash lass last late lath laud
lava lawn laws lays laze lazy lead leaf leak leal lean leap leas leek leer lees left legs lend lens
lent less lest lets levy lewd liar lice lick lido lids lied lief lien lies lieu life lift like lilt
lily limb lime limn limo limp line link lint lion lips lira lire lisp list lite live load loaf loam
loan lobe lobs loch loci lock loco lode loft logo logs loin loll lone long look loom loon loop loot
lope lops lord lore lorn lose loss lost lots loud lout love lows luau lube luck luge lugs lull lump
lung lure lurk lush lust lute luxe lynx lyre mace macs made mage magi maid mail maim main make male
mall malt mama mana mane mans many maps mare mark mars mart mash mask mass mast mate math mats maul
maws maxi mayo maze mazy mead meal mean meat meds meek meet mega meld melt meme memo mend menu meow
mere mesa mesh mess meta mete mewl mews mica mice mics midi mien miff mike mild mile milk mill milt
mime mind mine mini mink mint minx mire miry miso miss mist mite mitt moan moat mobs mock mode mods
mojo mold mole molt moms monk mono mood moon moor moos moot mope mops more morn moss most mote moth
move mown mows much muck muff mugs mule mull mums murk muse mush musk muss must mute mutt myth naan
nabs nags naif nail name nana nape naps nary nave navy neap near neat neck need neon nerd nest nets
news newt next nibs nice nick nigh nine nips nits node nods noes noir none nook noon nope norm nose
nosh nosy note noun nova nowt nubs nude nuke null numb nuns nuts oafs oaks oaky oars oath oats obey
oboe odds odes odor ogle ogre ohms oils oily oink okay okra olio omen omit once ones only onto onus
onyx oohs oops ooze oozy opal open opts opus oral orbs orca orcs ores oryx orzo ouch ours oust outs
ouzo oval oven over owed owes owls owns oxen pace pack pact pads page paid pail pain pair pale pall
palm pals pane pang pans pant papa para pare park pars part pass past pate path pats pave pawn paws
pays peak peal pear peas peat peck pecs peed peek peel peep peer pees pegs pelt pens pent peon peps
perk perm pert peso pest pets pews phew pica pick pics pied pier pies pigs pike pile pill pine ping
pink pins pint piny pipe pips pita pith pits pity plan play plea pleb plod plop plot plow ploy plug
plum plus pods poem poet poke poky pole poll polo pomp pond pony poof pooh pool poor pope pops pore
pork port pose posh post posy pots pour pout pram pray prep prey prig prim prod prof prom prop pros
prow pubs puce puck puff pugs pull pulp puma pump punk puns punt puny pupa pups pure purl purr push
puss puts pyre quad quay quid quin quip quit quiz race rack racy rads raft raga rage rags raid rail
rain raja rake ramp rams rand rang rank rant raps rapt rare rash rasp rate rats rave rays raze razz
read real ream reap rear redo reds reed reef reek reel refs rein rely rend rent reps rest revs rhea
rial ribs rice rich ride rids rife riff rift rigs rile rill rime rims rind ring rink riot ripe rips
rise risk rite rive road roam roan roar robe robs rock rode rods roes roil role roll romp rood roof
rook room root rope ropy rose rosy rota rote rots rout roux rove rows rube rubs ruby ruck rude rued
rues ruff rugs ruin rule rump rums rune rung runs runt ruse rush rusk rust ruts ryes sack sacs safe
saga sage sags said sail sake sale salt same sand sane sang sank sans saps sari sash sass sate save
sawn saws says scab scad scam scan scar scat scow scud scum seal seam sear seas seat sect seed seek
seem seen seep seer sees self sell semi send sent serf sets sett sewn sews sexy shad shah sham shed
shim shin ship shiv shod shoe shoo shop shot show shun shut sick side sift sigh sign silk sill silo
silt sine sing sink sins sips sire site sits size skew skid skim skin skip skis skit skua slab slag
slam slap slat slaw slay sled slew slid slim slip slit slob sloe slog slop slot slow slue slug slum
slur smit smog smug smut snag snap snip snit snob snot snow snub snug soak soap soar sobs sock soda
sods sofa soft soil sold sole solo soma some song sons soon soot sops sore sort sots soul soup sour
sown sows soya spam span spar spas spat spay spec spew spin spit spot spry spud spun spur stab stag
star stat stay stem step stet stew stir stop stow stub stud stun stye subs such suck suds sued sues
suet suit sulk sumo sump sums sung sunk suns sups sure surf suss swab swag swam swan swap swat sway
swig swim swum sync tabs tack taco tact tads tags tail take talc tale talk tall tame tamp tams tang
tank tans tape taps tare tarn taro tarp tars tart task tats taut taxi teak teal team tear teas teat
tech teed teem teen tees tell temp tend tens tent term tern test text than that thaw thee them then
they thin this thou thru thud thug thus tick tics tide tidy tied tier ties tiff tike tiki tile till
tilt time tine ting tins tint tiny tipi tips tire toad toby toed toes tofu toga togs toil told toll
tomb tome toms tone tong tons took tool toot tops tore torn tort tosh toss tote tots tour tout town
tows toys trad tram trap tray tree trek trig trim trio trip trod trot troy true tsar tuba tube tubs
tuck tuft tugs tuna tune turf turn tusk tuts tutu twee twig twin twit twos tyke type typo tyre tyro
tzar udon ugly ulna undo unit unto upon urea urge uric urns used user uses vain vale vamp vane vans
vape vary vase vast vats veal veer veil vein veld vend vent verb very vest veto vets vial vibe vice
vied vies view vile vine vino viol visa vise viva vlog void vole volt vote vows wack wade wadi wads
waft wage wags waif wail wait wake wale walk wall wand wane want ward ware warm warn warp wars wart
wary wash wasp watt wave wavy waxy ways weak weal wean wear webs weds weed week weep weft weir weld
well welt wend went wept were west wets wham what whee when whet whew whey whig whim whip whir whit
whiz whoa whom whop whys wick wide wife wigs wiki wild wile will wilt wily wimp wind wine wing wink
wino wins wipe wire wiry wise wish wisp wist with wits woad woes woke woks wolf womb wonk wont wood
woof wool woos word wore work worm worn wort wove wows wrap wren writ yaks yams yank yaps yard yare
yarn yawl yawn yaws yeah year yell yelp yens yeti yews yips yoga yogi yoke yolk yore your yowl yuan
yuck yule yurt zags zany zaps zeal zebu zeds zero zest zeta zigs zinc zing zips ziti zone zoom zoos
