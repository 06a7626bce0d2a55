ring peal What one bell does, and what eight do
solo trio Lonely, and a crowd
sleep snore One does this, so the other can't
fresh stale The same loaf, a week apart
profit losses Black ink, and red
orange purple Two colors with no good rhyme
blood tears Churchill's offer, less the toil and sweat

loan bank An umbrella, and who wants it back in rain
rain snow One forecast, a few degrees apart
right wrong Two of one don't make the other
camel straw The last one broke its back
finger thumbs Point one, and twiddle the others
desert mirage A dry place, and its false promise
baste cream What cooks do to turkey, and to butter

itch rash Don't scratch
comb hair One has teeth, and parts the other
drama queen She makes a scene
apple cider An orchard, under pressure
violin fiddle The same thing, in a tux and in overalls
decade moment Ten years, and how long they felt
fire wall It keeps out flames and hackers

wink nods As good as each other, to a blind horse
inch yard Give them one, and they'll settle for 36
pasta sauce One is drained, and the other simmered
lemon sugar What life gives you, and what to add
ballet tiptoe A dance, and how it's done
zombie brains A slow diner, and the usual order
bark dogs Worse than the bite, and whose it is

golf club A good walk spoiled, and the weapon
hero cape Who saves the day, and in what
trial error A method, of sorts
elbow nudge A joint, and its hint
puppet master Who dances, and who pulls the strings
strong feeble The first cup of tea, and the bag's third
keel surf One slices through the other

cash debt What you have, and what has you
loaf heel The bread, and the end that nobody wants
quiet noisy The library, and the playground
shark teeth Rows and rows of bad news
snooze button Nine more minutes
borrow return What a library hopes that you'll do
rent save Pay one, and you can't do the other

quiz exam A little grilling, and a big one
true fake The appraiser's two verdicts
eagle talon A bird, and its grip on things
judge gavel Who wants order, and how it's asked for
lesson pupils What's taught, and what widens in the dark
flight delays A trip, and what it starts with
reed tune An oboist's two worries

fast slow Two ways for a clock to be wrong
dusk noon When shadows are longest, and shortest
stamp album It stays in a corner, and ends up here
thief alibi Who did it, and where he says he was
tailor stitch One in time saves him nine
carpet vacuum Nature abhors one, and the other needs it
ball team There's no I in either

gift wrap It's the thought, and what hides it
hymn amen The song, and its last word
sheep count How to bore yourself to sleep
torch relay How the flame gets to the Games
speech podium What goes on too long, and where
boxing gloves Padding for an argument
lord peer Two names for a man in ermine

roof leak You only notice one when it has the other
moth lamp A fatal attraction
grape vines Where rumors are heard
bride groom They top the cake
harbor voyage Where a ship is safe, and what it's for
needle thread One has an eye for the other
beer pint What's pulled, and how much

ship dock Where your fortune comes in, and on what
iron rust One never sleeps, and eats the other
angel devil Two cakes, one light and one dark
fable moral A tale, and its sting
cherry sundae The last touch, and what it tops
button zipper Two ways to close a coat, or a lip
books crime Throw these at whoever commits that

oven mitt A hot spot, and a helping hand
wool knit From the sheep, and what to do next
onion tears A sad story, in layers
comma pause A small mark, and what it asks for
jacket potato Dinner, still dressed
secret gossip What you told one friend, and what it became
sweet tooth The dentist's best customer

love hate There's a thin line between them
lava rock Before and after cooling off
crown jewel Kept in the Tower
magic trick Now you see it
flower pollen The gift, and the sneeze
pepper sneeze Cause and effect, at the table
bars song Hum a few, and I'll know it

wolf howl Who's calling the moon, and how
boss desk Who's behind it, and what
frost bites Jack's way with noses
waltz tango One takes three beats, and one takes two
mortar pestle They share the daily grind
hockey skates A fight on ice, and the footwear
lamp wick Trim one to brighten the other

baby crib A small inmate, behind bars
vote poll The real thing, and the guess
comet orbit A rare visitor, and its long way round
child adult Half fare, and full
planet galaxy Two lines of a very long address
pickle relish A fix, and great enjoyment, both in jars
cats mice Away, and at play

hide seek Count to a hundred between them
nuts bolt The basics of holding things together
hotel lobby A place to stay, and to press your case
touch taste Two senses that can't keep their distance
dragon knight One guards the gold, and one comes in a tin
forget recall What you do with a name, and at three a.m.
feast pride A lion's dinner, and who's invited

coal mine Dark work for a canary
palm fist The same hand, in two moods
spend hoard The grasshopper's way, and the dragon's
laugh groan Two answers to a pun
frozen melted The snowman, in January and March
prince pauper They traded places for Mark Twain
horse water You can only lead one to the other

rise fall An empire's two chapters
dice luck Roll these, and push that
email inbox It piles up, and where
wheat flour Before and after the daily grind
pocket change It jingles as you walk
rocket launch It ends a countdown
list poem Both have short lines, but only one scans

cave echo Hello? Hello?
yawn doze The warning, and what follows
price value A cynic knows only the first
novel draft The book, and its awkward youth
motive weapon Two things that a detective needs
guilty pardon The verdict, and the governor's reply
rice salt Thrown at weddings, and over shoulders

mars moon Two places that we've left tire tracks
shoe lace They tie the knot every morning
cough syrup A tickle, and a spoonful
clock hands They cover its face all day
safety danger One is in numbers, and one is in red
turkey dinner The guest of honor, and the occasion
cure pill The hope, and what's bitter to swallow

clay kiln Where a pot gets fired
copy edit Two jobs at a newspaper
wheel spoke A fine invention, and a word it said
easel paint One stands for art, and the other runs
weight scales Bad news, and its messenger
garlic breath It keeps off vampires, and everyone else
post race First past one wins the other

mole hill Don't make a mountain of it
haze smog Two reasons that you can't see the city
daisy chain The weakest of links
hound scent A detective with a wet nose, and its lead
picnic hamper Lunch for the ants, and its luggage
cradle rocker The first seat that sways, and the last
steer trail Who's driven out west, and along what

hail taxi What to do, and to what, in the rain
poet muse One waits for the other to call
tight loose Jeans, after the holidays and before
dozen score Twelve, and twenty
candle wishes Blow out one, and make the others
spider cobweb The architect, and the old house
dawn year One breaks, and the other may leap

chef menu The author, and the table of contents
army navy Rivals by land and by sea
brave timid The lion, at the end of Oz and the start
photo frame Caught, and then hanged
meadow clover Where to look for luck, and in what
coffee filter Grounds for separation
math test It has nothing but problems

veil ring Something borrowed, and something gold
milk eggs Don't cry over one, or walk on the others
broom sweep A new one does it clean
chalk slate The first tablet, and its stylus
arrive depart The two boards at the airport
supper brunch One is late, and the other can't decide
colt mare Son and mother, in a stable family

wind kite One takes the other out on a string
wish well Drop in a penny
heart pulse The drummer, and the beat
spark blaze How it began, and how it's going
artist studio Who starves, and where
cavity sweets The hole, and how it was dug
leaf root Turn over a new one, and take the other

gust gale A puff, and its big brother
rich poor Robin Hood's two mailing lists
clean dirty The two piles on laundry day
thumb hitch How to get a lift
simple tricky Monday's rack, and Saturday's
shield dagger One for the front, and one for the back
tall wide Two ways to block the view

wild tame The wolf, and the poodle
hook line They go down with the sinker
rugby scrum A game, and its group hug
ashes ember What's left of the fire, dead and alive
island bottle Where the message is from, and its envelope
oyster pearls The world is yours, and so are these
aces card Up the sleeve, and on the table

horn toot If it's your own, don't
jury oath Twelve people, and what they swear
eight seven Why six was afraid
lance joust A pointed argument on horseback
doctor apples They keep one away, at one a day
degree thesis The prize, and the long way to it
less more The minimalist's equation

good evil One on each shoulder
tomb king What a pyramid is, and for whom
brake pedal Put your foot down, and stop
snake charm A basket act
kettle teapot One sings, and the other is short and stout
archer target One draws, and the other gets the point
port sail Any in a storm, and what to lower there

swim dive Two things to do off the deep end
lion mane A king, and his only crown
water steam Before and after the whistle
cloak spies What goes with a dagger, and who wears it
lawyer client One talks, and the other pays by the hour
famine plenty The seven lean years, and the seven fat
film part What every Hollywood waiter is after

lost find What keys get, and what you try to do
monk robe A man, and his habit
pilot plane One flies, and so does the other
puppy leash Who takes you for a walk, and by what
icicle freeze A drip, and what stopped it
oxygen helium One keeps you alive, and one makes you squeak
band rest Who plays, and when they don't

give take The two halves of a compromise
seed soil A burial that ends well
actor stage All the world's one, and you're the other
smoke flame No one without the other
camera selfie The device, and its vainest use
tennis racket A game, and the noise that it makes
duet sing It takes two to do it

idle busy The devil's hands, and the bee
sock hole Darn it
enter leave What a revolving door is for
beard razor They meet, and only one stays
circle square The geometer's impossible job
pillow dreams Where to lay your head, and what's showing
earth stars Keep your feet on one, and eyes on the others

soup fork A hopeless pairing at dinner
worm bird One of them should have slept in
acorn trunk A small start, and a stout finish
brick straw The third pig's choice, and the first's
jigsaw pieces One is always under the sofa
pigeon statue The critic, and the work
bait reel Cast out, and wound in

lock keys A canal has one, and a piano the others
cork wine One has to go before the other can breathe
fudge candy Two sweets, and one dodges the question
quill write A feather, and its second career
carrot donkey The incentive, and the employee
salmon stream A hard swim home
rake weed A cad and a weakling, in the garden

drum roll It comes just before the winner
head tail Call it in the air
poker bluff A game, and how to win it with nothing
truth rumor One is still putting on its boots
grapes raisin Youth, and wrinkled age
hiccup fright The complaint, and the cure
bank suds Two ways to launder

skip jump What comes after a hop
mint coin The maker, and its small change
towel dries It gets wetter as it works
giant dwarf Two sizes of star
supply demand The economist's two answers
minute second One is tiny, and one is runner-up
deck hull What's swabbed, and what's scraped

walk trot A horse's first two gears
duck pond A dabbler, and where it dabbles
thorn petal A rose's two opinions
banjo pluck An instrument, and the nerve to play it
always seldom How often to floss, and how often we do
encore finale The end, and then a bit more
bells toast Two things that ring out at a wedding

mail post The same letters, on two sides of an ocean
joke grin One is cracked, and the other spreads
minus equal One dash, and two
match flint Two ways to strike a light
marble statue The block, and what was hiding in it
wizard potion Who stirs, and what
meat pies Sweeney Todd's sideline

fact tale One is hard, and the other tall
rose bush A thorny subject
piano stool Eighty-eight keys, and a place to sit
radio waves They come in, and never get you wet
cactus spines A plant with many good points
waffle batter To ramble, to beat, or to make breakfast
laps mile Four of these make about one of those

king pawn They go back in the same box
bear hugs They're warm, but may crack a rib
tooth fairy She pays cash for used parts
anvil forge Where to strike while it's hot
prison escape A sentence, and how to cut it short
copper nickel Two metals in your pocket
cart mule Don't put one before the other

sigh moan Two ways to greet a Monday
byte chip Small snacks for a computer
robot human Tick the box to say which
smile frown One is the other upside down
cowboy cattle A drive with no car
accept refuse The two boxes on an invitation
fish nets Plenty in the sea, and why there are fewer

corn maze An earful to get lost in
hour sand What runs out, and what runs through
oasis dunes A drink, and the long walk to it
dough yeast One gets a rise out of the other
needle record One goes round, and one stays in the groove
fridge magnet An attraction in the kitchen
sink taps Where hot and cold meet

left port The same side, ashore and afloat
loud soft The two halves of a pianoforte
pizza slice A circle, and a triangle
mouse click A rodent, and the sound that it makes at work
ladder snakes Up one, and down the others
bubble squeak Yesterday's dinner, fried
door nail Nothing is deader

goat kids A nanny and her charges
kilt clan The tartan, and who may wear it
alarm dream One ends the other
joker trump Two cards that upset the table
valley summit The low point, and the high
puzzle answer What this is, and what you're after
feet nose Oddly, these smell and that runs

yeti myth Big feet, and no evidence
page turn A good book makes you do it
steak knife A rare thing, and what cuts it
yacht berth A rich man's toy, and its bed
heaven angels Upstairs, and its staff
meteor crater The visitor, and its calling card
ripe tart A plum today, and the same one last week

hops malt What's brewing
oars boat Row, row, row
maple syrup A tree, on tap
attic trunk Where the past is kept, and in what
pencil eraser They work at opposite ends
museum fossil Where old bones retire, and one of them
bass line It walks beneath the jazz

odds bets What bookies give, and take
spam junk Two names for mail that nobody sent for
beach towel How to stake a claim on the sand
porch swing The best seat of a summer evening
school recess The place, and its best subject
puddle splash No child can pass one without the other
cold heat A snap, and a wave

bees hive The workers, and the factory
open shut An easy case
flesh blood Your own family
twist shout Shake it up, baby
chorus verses What everyone knows, and what they mumble
domino effect One thing leads to another
light tower A keeper's charge, and why he's out of breath

liar nose Pinocchio, and his tell
knot rope A hitch, and what it's in
queen drone Her Majesty, and an idle suitor
opera tenor Where he's stabbed, and sings about it
castle throne An Englishman's home, and his best chair
salary budget What you get, and where it's meant to go
lies mask Two ways to save face

exit sign It glows above the way out
swan lake Tchaikovsky's water feature
witch broom A frequent flyer, and her airline
whale krill The largest diner, and the smallest dish
saucer teacup One flies, and one holds a storm
silent spoken The K in knot, and the K in kite
spice toast Life's variety, and a raised glass
