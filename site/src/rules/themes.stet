// Families of everyday words, from which the foundry draws its random racks and their clues.
import ./levels
import ./pair { Pair }
import ./progress { Progress }
import ./words { Length }

table Theme | clue: Str                          | members: Str {
  animals   | "Two animals"                      | animals
  birds     | "Two birds"                        | birds
  food      | "Two things to eat"                | food
  body      | "Two parts of the body"            | body
  colors    | "Two colors"                       | colors
  clothes   | "Two things to wear"               | clothes
  plants    | "Two things that grow in a garden" | plants
  music     | "Two words from music"             | music
  land      | "Two things on a map"              | land
  home      | "Two things around the house"      | home
}

const animals = """
  ape bat cat cow dog elk fox pig rat yak bear boar deer frog goat hare lion mole mule seal toad
  wolf bison camel hippo horse hyena koala lemur llama moose mouse otter panda sheep sloth tiger
  whale zebra badger beaver donkey ferret jaguar lizard monkey rabbit turtle walrus weasel wombat
  """
const birds = """
  emu hen jay owl crow dove duck gull hawk kiwi lark swan wren crane eagle finch goose heron quail
  raven robin stork swift canary condor cuckoo falcon magpie parrot pigeon puffin toucan turkey
  """
const food = """
  bun egg fig ham jam nut pea pie yam bean cake corn pear plum rice soup stew taco tofu apple bacon
  bread curry grape honey lemon mango melon olive onion pasta peach pizza salad toast almond banana
  butter carrot cheese cherry garlic muffin noodle orange potato radish tomato waffle walnut
  """
const body = """
  arm ear eye hip jaw leg lip rib toe back chin foot hair hand heel knee lung neck nose shin ankle
  brain cheek chest elbow heart liver mouth skull spine thumb tooth wrist artery eyelid finger
  kidney muscle tendon throat tongue
  """
const colors = """
  red tan blue cyan gold gray pink teal amber beige black brown green ivory khaki lilac mauve white
  indigo maroon orange purple silver violet yellow
  """
const clothes = """
  bib cap hat tie wig belt boot cape coat gown kilt robe shoe sock veil vest apron beret cloak dress
  glove jeans scarf shawl shirt skirt blazer blouse bonnet helmet jacket kimono mitten poncho sandal
  """
const plants = """
  ash elm fir ivy oak yew fern iris lily mint moss pine rose sage basil birch daisy grass holly
  lotus maple peony poppy thyme tulip bamboo clover crocus dahlia laurel orchid willow
  """
const music = """
  bar key rap beat drum duet harp horn hymn jazz note oboe solo song tuba tune banjo bugle cello
  choir chord flute opera organ piano tempo viola waltz anthem ballad chorus cymbal fiddle guitar
  melody octave rhythm sonata violin
  """
const land = """
  bay bog dam sea cave city dune farm gulf hill lake peak pond port reef road town beach canal cliff
  coast creek delta marsh oasis ocean ridge river swamp bridge canyon desert forest harbor island
  jungle lagoon meadow tunnel valley
  """
const home = """
  bed cup fan jar jug mop mug pan pot rug bath bowl desk door fork lamp oven sink soap sofa vase
  broom chair clock couch knife plate quilt shelf spoon stool stove table towel basket bucket candle
  carpet drawer fridge kettle ladder mirror pillow teapot window
  """

pub data Idea { answer: Pair, clue: Text }

// Every pair of words of this length from one family. A bell with one letter twice would leave
// nothing to decide, so those that need one are left out.
fn ideas(length: Length) -> List<Idea> {
  var found = List<Idea>()
  for theme in Theme.all {
    members = theme.members.words().list().filter(word => word.size == length)
    for index, middle in members {
      for edge in members[index + 1..] {
        answer = Pair { middle, edge }
        if answer.bells().all(bell => bell.middle != bell.edge) {
          found.push(Idea { answer, clue: theme.clue })
        }
      }
    }
  }

  found
}

pub fn ideas_besides(played: Pair, length: Length) -> List<Idea> {
  // A numbered rack's words would give that rack away.
  claim every idea in result {
    every level in levels.all { not idea.answer.is_same_as(level.puzzle.rack.answer) }
  }

  taken = levels.all.map(level => level.puzzle.rack.answer) + [played]
  ideas(length).filter(idea => not idea.answer.is_among(taken))
}

// What the foundry may deal next. A rack that has been solved would open with its answer showing.
pub fn ideas_to_deal(progress: Progress, played: Pair, length: Length) -> List<Idea> {
  spec besides = ideas_besides(played, length)
  claim result.is_empty() == besides.is_empty()
  claim every idea in result { besides.has(idea) and not idea.answer.is_same_as(played) }
  claim if besides.any(idea => not progress.has_solved_link(idea.answer)) {
    every idea in result { not progress.has_solved_link(idea.answer) }
  }

  others = ideas_besides(played, length)
  unsolved = others.filter(idea => not progress.has_solved_link(idea.answer))
  if unsolved.is_empty() { others } else { unsolved }
}
