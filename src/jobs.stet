// The jobs that turn up on the farm. The steward reports them, but does nothing without an order.
import random
import ./grammar { Deed }
import ./lexicon { Season, Thing, Verb }

pub const reward = 5
pub const penalty = 3
const per_month = 2

// What he writes when it turns up, when it's done, and when it has been left too long.
pub data Job { deed: Deed, news: Text, thanks: Text, regret: Text }

fn job(verb: Verb, thing: Thing, news: Str, thanks: Str, regret: Str) -> Job {
  Job { deed: Deed { verb, thing }, news, thanks, regret }
}

// Returns the jobs for one of a season's months, counting from 0. No job comes twice in a year.
pub fn draw(seed: Int, season: Season, month_of_season: Int) -> List<Job> {
  var pool = in_season(season), rng = random.stream(seed, Int(season))
  rng.shuffle(edit pool)
  first = month_of_season * per_month
  copy pool[first..first + per_month]
}

pub fn in_season(season: Season) -> List<Job> {
  match season {
    :spring => spring()
    :summer => summer()
    :autumn => autumn()
    :winter => winter()
  }
}

fn spring() -> List<Job> {
  [
    job(
      :mind,
      :goat,
      "The goat is about to kid, and somebody should mind her.",
      "I minded the goat. Twins! Both have my chin.",
      "The goat gave birth unattended, in your best bed.",
    ),
    job(
      :mend,
      :gate,
      "The gate is off its hinges. Shall I mend it?",
      "I mended the gate, and now charge strangers to go through.",
      "The gate fell flat, and everything with legs walked out.",
    ),
    job(
      :shoo,
      :mole,
      "The moles are digging up the lawn. Shall I shoo them?",
      "I shooed the moles next door, and was paid to stop.",
      "The moles have finished. The lawn is now downstairs.",
    ),
    job(
      :shoo,
      :hare,
      "The hares are in the cabbages. Shall I shoo them?",
      "I shooed the hares, and saved the cabbages for market.",
      "The hares ate every cabbage, and have asked about pudding.",
    ),
    job(
      :greet,
      :curate,
      "The new curate is coming to call. Somebody should greet him.",
      "I greeted the curate so warmly that he forgot the tithe.",
      "Nobody greeted the curate. He preached on us for three hours.",
    ),
    job(
      :buy,
      :bait,
      "The trout are rising. Shall I buy some bait?",
      "I bought the bait, and sold a basket of trout.",
      "The trout have gone, and we had to pay for kippers.",
    ),
    job(
      :shoo,
      :crane,
      "The cranes are eating our fish. Shall I shoo them?",
      "I shooed the cranes. The grateful fish sold very well.",
      "The cranes emptied the pond, and are too fat to leave.",
    ),
    job(
      :mend,
      :net,
      "The nets have more holes than they should. Shall I mend them?",
      "I mended the nets, leaving only the proper holes. Fine catch.",
      "The nets are now one large hole.",
    ),
    job(
      :share,
      :bun,
      "Cook has baked too many buns. Shall I share them with the ploughmen?",
      "I shared the buns, and the men ploughed till dark.",
      "The buns went hard. One fell, and broke the kitchen floor.",
    ),
  ]
}

fn summer() -> List<Job> {
  [
    job(
      :mend,
      :boat,
      "The boat is leaking, and picnickers want to hire it. Shall I mend it?",
      "I mended the boat. Nearly all the picnickers came back.",
      "The boat sank with a magistrate in it. We have raised both.",
    ),
    job(
      :shoo,
      :bat,
      "There are bats in the guest room. Shall I shoo them?",
      "I shooed the bats, and let the room to a poet.",
      "The lodger has left. He says the bats were snoring.",
    ),
    job(
      :paint,
      :barn,
      "The barn is peeling, and the show is near. Shall I paint it?",
      "I painted the barn. It won second prize, after a marrow.",
      "The judges took our barn for a ruin, and fined us.",
    ),
    job(
      :ride,
      :horse,
      "The horse is entered in the races, and somebody must ride him.",
      "I rode the horse and won, facing forwards for much of it.",
      "The horse went to the races alone, and lost money.",
    ),
    job(
      :shoo,
      :ant,
      "The ants have found the jam. Shall I shoo them?",
      "I shooed the ants, and sold the jam. Most of it is currants.",
      "The ants have carried off the jam, and the shelf.",
    ),
    job(
      :mend,
      :well,
      "The well is caving in. Shall I mend it?",
      "I mended the well, and found a great many wishes at the bottom.",
      "The well has fallen down itself.",
    ),
    job(
      :paint,
      :ship,
      "A captain will pay us to paint his ship.",
      "I painted the ship, and only once myself into a corner.",
      "The captain sailed unpainted, with our ladder.",
    ),
    job(
      :rope,
      :bull,
      "The bull is loose in the village. Somebody must rope him.",
      "I roped the bull just short of the china shop. There was a reward.",
      "The bull has been to the china shop. I enclose the total.",
    ),
    job(
      :paint,
      :cart,
      "The cart is wanted for a wedding, if we paint it.",
      "I painted the cart. The bride stuck to it, but they paid.",
      "The bride rode in our dirty cart, and sent us her laundry.",
    ),
  ]
}

fn autumn() -> List<Job> {
  [
    job(
      :greet,
      :baron,
      "The baron is coming to hunt. Somebody should greet him.",
      "I greeted the baron. He tipped me, thinking I was a beggar.",
      "Nobody greeted the baron, so he hunted through the parlour.",
    ),
    job(
      :read,
      :bill,
      "The butcher has sent a very long bill. Shall I read it?",
      "I read the bill. He had charged us for a camel, and has paid it back.",
      "I paid the bill unread. It seems we have eaten a camel.",
    ),
    job(
      :sell,
      :acorn,
      "We are knee deep in acorns. Shall I sell them?",
      "I sold the acorns as a forest, for the buyer to assemble.",
      "The acorns have sprouted, and I must pay a man to find the house.",
    ),
    job(
      :feed,
      :pig,
      "The pig is too thin for the fair. Shall I feed her up?",
      "I fed the pig. She took first prize, and then ate it.",
      "The pig slipped out through the keyhole, and dined at the inn.",
    ),
    job(
      :mend,
      :wall,
      "The orchard wall is falling down. Shall I mend it?",
      "I mended the wall, and the apples have stopped walking to school.",
      "The wall is down, and every boy in the parish smells of apples.",
    ),
    job(
      :shoo,
      :elk,
      "There is an elk in the orchard. Shall I shoo him?",
      "I shooed the elk. He left an antler, which I sold as a hat stand.",
      "The elk has gone, wearing most of the orchard.",
    ),
    job(
      :ride,
      :mule,
      "The cheese is due in town, and somebody must ride the mule there.",
      "I rode the mule to town, by a route of his choosing. Cheese sold.",
      "The cheese waited so long that it went to town by itself.",
    ),
    job(
      :shoe,
      :horse,
      "The horse is barefoot, and wanted for hire. Shall I shoe him?",
      "I shod the horse, and he has gone out to work in style.",
      "The horse went lame, and has been given my slippers.",
    ),
    job(
      :mend,
      :dock,
      "The dock is rotten, and the barges are due. Shall I mend it?",
      "I mended the dock, and the barges paid to lean on it.",
      "A barge tied up at our dock, and left with it.",
    ),
  ]
}

fn winter() -> List<Job> {
  [
    job(
      :mend,
      :boot,
      "My boots let in the snow. May I mend them?",
      "I mended the boots, and cut firewood for half the village.",
      "My feet froze to the yard. We paid a boy to bring the kettle.",
    ),
    job(
      :buy,
      :bran,
      "The miller has bran going cheap. Shall I buy it?",
      "I bought the bran, and sold it back when he ran short.",
      "We ran out of bran, and the beasts are on cake.",
    ),
    job(
      :feed,
      :duck,
      "The pond is frozen and the ducks are hungry. Shall I feed them?",
      "I fed the ducks, and they have settled up in eggs.",
      "The ducks broke into the pantry. I think it was planned.",
    ),
    job(
      :mend,
      :bell,
      "The dinner bell is cracked. Shall I mend it?",
      "I mended the bell, and the church hires it on Sundays.",
      "With no bell to end it, dinner lasted nine days.",
    ),
    job(
      :feed,
      :crone,
      "A hungry crone is at the door. Shall I feed her?",
      "I fed the crone, and keep finding silver in my ears.",
      "The crone went off muttering, and the hens are laying turnips.",
    ),
    job(
      :greet,
      :aunt,
      "Your rich aunts are on their way. Somebody should greet them.",
      "I greeted your aunts. They say how you have grown, and left a present.",
      "Nobody greeted your aunts, so they stayed to complain.",
    ),
    job(
      :feed,
      :nun,
      "Six nuns are snowed in with us. Shall I feed them?",
      "I fed the nuns, and afterwards beat them at cards.",
      "The nuns fasted at us until I made a donation.",
    ),
    job(
      :sew,
      :coat,
      "My coat has split, and I cannot go to market. May I sew it up?",
      "I sewed up the coat, and found your lost purse in the lining.",
      "My coat came in two. Half of me has needed the doctor.",
    ),
    job(
      :read,
      :mail,
      "The mail is piling up. Shall I read it?",
      "I read the mail. Somebody you disliked has left you money.",
      "The mail slid off the table, and we had to dig out the cook.",
    ),
    job(
      :obey,
      :baron,
      "The baron commands us to clear his drive. Shall I obey him?",
      "I obeyed the baron. He was so surprised that he paid.",
      "The baron has fined us for owning the snow.",
    ),
  ]
}
