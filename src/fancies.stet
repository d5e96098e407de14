// Each month the steward takes a fancy to some word, and sees it everywhere until it fades.
import random
import ./lexicon { Thing, Verb }
import ./script
import ./steward { Topic }

pub const weight = 6

// Picks a look-alike of one of the farm's present concerns, where it will do the most mischief.
pub fn draw(concerns: [Topic], edit rng: random.Rng) -> Topic? {
  rng.choice(
    concerns.flat_map(topic => look_alikes(topic)).filter(topic => not concerns.has(topic))
  )
}

pub fn look_alikes(topic: Topic) -> List<Topic> {
  peers = match topic {
    :verb(_) => Verb.all.map(verb => Topic.verb(verb))
    :thing(_) => Thing.all.map(thing => Topic.thing(thing))
  }

  marks = topic.spellings().map(word => script.ink(word))
  peers.filter(peer => peer != topic and peer.spellings().any(word => marks.has(script.ink(word))))
}

// The postscript in which he gives the fancy away.
pub fn confession(topic: Topic) -> Str {
  match topic {
    :verb(verb) => about_verb(verb)
    :thing(thing) => about_thing(thing)
  }
}

table about_verb(verb: Verb) -> Str {
  :buy   => "A pedlar called, and now I long to buy things."
  :obey  => "The sermon said servants must obey. I took it to heart."
  :feed  => "Mother always said: when in doubt, feed it."
  :grate => "Cook let me grate a nutmeg. I have found my calling."
  :greet => "I have a book of manners, and am learning to greet."
  :mend  => "I have a new pot of glue, and itch to mend something."
  :mind  => "My sister left me her baby to mind. I cannot stop."
  :milk  => "I dream that I milk things, and wake with tired hands."
  :paint => "I am told I paint like a Dutchman."
  :punt  => "I have joined the football team, and can punt anything."
  :raid  => "I am reading about Vikings. How fine it must be to raid!"
  :read  => "I have new spectacles, and read everything I meet."
  :ride  => "I found a saddle, and lack only something to ride."
  :reap  => "I have sharpened my scythe, and am wild to reap."
  :rope  => "A man from Texas has taught me to rope."
  :saw   => "My new saw goes through anything. I have been checking."
  :sew   => "I am learning to sew, and find it hard to stop."
  :sow   => "It is a wonder what comes up if you only sow it."
  :sell  => "The auctioneer says I could sell anything."
  :share => "The parson says we must share all we have."
  :shear => "I won a medal for how fast I shear."
  :shoe  => "The smith has been teaching me to shoe."
  :shoo  => "I have a new broom, and nothing to shoo with it."
  :wed   => "My brother is to wed. I think about it constantly."
  :weed  => "When I close my eyes, I weed."
}

table about_thing(thing: Thing) -> Str {
  :ball   => "I have lost my ball, and look for it everywhere."
  :bell   => "I stood too near the church bell, and can hear it still."
  :bill   => "I lie awake thinking of the bill from my tailor."
  :bull   => "The bull has been looking at me in a certain way."
  :bean   => "I have a bean stuck in my ear."
  :bone   => "I dug up a bone, and believe it is a Roman."
  :bun    => "I once had a bun in Bath. I think of it often."
  :barn   => "I am sure the barn has moved a little to the left."
  :baron  => "The baron nodded to me! Or he may have been asleep."
  :bran   => "The doctor has put me on bran. It is all I think of."
  :bait   => "I left some bait in a pocket, and am reminded hourly."
  :bat    => "A bat has been sleeping in my nightcap."
  :beet   => "I have seen a beet that looks just like the King."
  :boat   => "I often think of running away in a boat."
  :boot   => "My left boot has begun to squeak a hymn."
  :acorn  => "An acorn fell on my head, and I feel a theory coming."
  :corn   => "I got lost in the corn, and still dream of it."
  :crane  => "A crane stands outside my window, judging me."
  :crone  => "A crone read my palm, and laughed till she coughed."
  :cart   => "The cart ran over my foot. I have not forgiven it."
  :curate => "The curate owes me a penny, and he knows it."
  :cat    => "The cat knows something."
  :coat   => "I have seen a coat with brass buttons, and cannot sleep."
  :dock   => "I fell off the dock on Sunday, before ladies."
  :duck   => "A duck has decided that I am its mother."
  :gate   => "The gate creaks my name at night."
  :goat   => "The goat ate my diary, and now gives me looks."
  :hare   => "I raced a hare for a bet. I want a rematch."
  :hearse => "A splendid hearse went by. I can hardly wait."
  :heir   => "The young heir at the castle calls me his good man."
  :horse  => "I believe the horse can count, and is hiding it."
  :elk    => "I met an elk in the fog, and took it for my uncle."
  :lake   => "There is something in the lake. It waved."
  :leek   => "A Welshman gave me a leek. What can it mean?"
  :mail   => "I watch daily for the mail. She said she would write."
  :meal   => "I sneezed in the meal, and am still finding it."
  :mole   => "I am at war with a mole, and it is personal."
  :mule   => "I have been arguing with the mule. He makes some good points."
  :nun    => "A nun beat me at skittles. I go over and over it."
  :onion  => "I carry an onion now, against the fever."
  :ant    => "There is an ant somewhere in my shirt."
  :aunt   => "My aunt threatens to visit."
  :net    => "I spent Tuesday caught in a net."
  :page   => "The page from the castle stuck out his tongue at me."
  :pig    => "I tell the pig everything. She is so understanding."
  :pug    => "A lady came by with a pug. What is it for?"
  :sheep  => "I count the sheep all night, and never get the same number."
  :ship   => "I have had a ship tattooed on my chest."
  :shop   => "There is a new girl at the shop. I go in often for string."
  :wall   => "I walked into the wall, and it made a deep impression."
  :well   => "I shouted down the well, and did not like the answer."
}
