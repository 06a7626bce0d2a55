abs ace act add ado ads aft age ago aha ahs aid ail aim air ale all alp amp and ant any ape app apt
arc are ark arm art ash ask asp ate auk awe awl awn axe aye baa bad bag bah bam ban bar bat bay bed
bee beg bet bib bid big bin bio bit boa bob bod bog boo bop bot bow box boy bra bro bud bug bum bun
bur bus but buy bye cab cad cam can cap car cat caw cee chi cis cob cod cog con coo cop cot cow cox
coy cry cub cud cue cup cur cut cuz dab dad dam day def den dew did die dig dim din dip doc doe dog
doh don dos dot dry dub dud due dug duh dun duo dye ear eat ebb eek eel egg ego eke elf elk ell elm
emu end eon era ere err eta eve ewe eye fab fad fan far fat fax fed fee fen few fey fez fib fie fig
fin fir fit fix flu fly fob foe fog fop for fox fro fry fun fur gab gad gag gal gap gar gas gay gee
gel gem get gig gin git gnu gob god goo got gum gun gut guy gym had hag hah ham has hat haw hay hem
hen her hew hex hey hid hie him hip his hit hmm hob hod hoe hog hop hot how hub hue hug huh hum hut
ice icy ifs ilk ill imp ink inn ins ion ire irk its ivy jab jag jam jar jaw jay jet jig job jog jot
joy jug jut keg key kid kin kit koi lab lad lag lam lap lav law lax lay lea led lee leg lei let lib
lid lie lip lit lob log lop lot low lox lug lux lye mac mad man map mar mat maw max may med meh men
met mew mic mid mix mob mod moi mom moo mop mow mud mug mum nab nae nag nah nap nay nee net new nib
nil nip nit nix nod non nor not now nth nub nun nut oaf oak oar oat odd ode off oft ohm oho ohs oil
old one ooh opt orb orc ore our out ova owe owl own pad pah pal pan par pat paw pax pay pea pee peg
pen pep per pet pew phi pho pic pie pig pin pip pis pit ply pod poi pop pot pow pox pro pry psi pub
pug pun pup pus put qua rad rag rah ram ran rap rat raw ray red ref rem rep rev rho rib rid rig rim
rip rob rod roe rot row rub rue rug rum run rut rye sac sad sag sap sat saw sax say sea sec see sen
set sew sex she shy sic sim sin sip sir sis sit six ski sky sly sob sod sol son sop sot sow soy spa
spy sty sub sue sum sun sup tab tad tag tam tan tao tap tar tat tau tax tea tee ten the tho thy tic
tie tin tip tis toe tog tom ton too top tor tot tow toy try tsk tub tug tut tux two ugh ump ups urn
use van vat veg vet vex via vie vim vow vox wad wag wan war was wax way web wed wee wen wet who why
wig win wit woe wok won woo wow wry yak yam yap yaw yay yea yen yep yes yet yew yin yip yob yon you
yum yup zag zap zed zen zig zip zit zoo
