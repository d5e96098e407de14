// What comes of an order that's neither everyday work nor a job that needed doing. The steward
// carries it out all the same. In a remark, # stands for the noun, which may be singular or plural.
import ./farm { Outcome }
import ./grammar { Deed }
import ./lexicon { Kind, Thing, Verb }

type Cost = Int where 0 <= it <= 3

pub fn attempt(deed: Deed) -> Outcome {
  // Nonsense never pays the rent.
  claim -3 <= result.shillings <= 0

  (cost, remark) = set_piece(deed.verb, deed.thing) else stock_antic(deed.verb, deed.thing.kind)
  Outcome { remark, shillings: -cost }
}

// The likeliest misreadings have jokes of their own.
table set_piece(verb: Verb, thing: Thing) -> (Cost, Str)? {
  :buy   | :baron  => (3, "I made an offer for the #. He took it, and says that was only a deposit.")
  :obey  | :bran   => (0, "I obeyed the bran, and have never been so regular.")
  :obey  | :barn   => (0, "I obeyed the #, and stood still for a month with my mouth open.")
  :feed  | :dock   => (1, "I threw bread at the # all morning. The ducks watched with hatred.")
  :feed  | :onion  => (1, "I served dinner to the #. There was not a dry eye at the table.")
  :feed  | :pug    => (2, "I gave the # six buckets of swill. We have had to widen the door.")
  :feed  | :page   => (1, "I fed the # at the trough. Better than the castle, I am told.")
  :grate | :baron  => (3, "I got as far as one elbow. His lawyer will be writing to you.")
  :grate | :curate => (2, "I grated the # very lightly, and was forgiven through clenched teeth.")
  :grate | :aunt   => (1, "I grated on the # all week. I am told it is a gift.")
  :greet | :ant    => (0, "I greeted the ants one at a time. I hope to finish by Easter.")
  :greet | :cart   => (0, "I gave the # tea in the best parlour. The sermon was much improved.")
  :mend  | :goat   => (1, "I fitted the # with new hinges, and was butted shut.")
  :mend  | :bat    => (1, "I mended the #, and was bitten for making the wings match.")
  :mend  | :bull   => (2, "I tried to mend the #. The doctor is now mending me.")
  :mend  | :duck   => (1, "I tarred the #. Still floating, but in a terrible mood.")
  :mind  | :gate   => (0, "I minded the # day and night, and can report no attempt to escape.")
  :milk  | :gate   => (0, "I milked the # for an hour, and got half a pint of splinters.")
  :milk  | :bull   => (3, "I tried to milk the #. I am writing this from a tree.")
  :paint | :baron  => (3, "I gave the # two coats of red. It was not the portrait he expected.")
  :paint | :curate => (2, "I painted the # green, with yellow wheels. Church was packed.")
  :paint | :sheep  => (2, "I painted the sheep below the waterline. They declined to be launched.")
  :punt  | :curate => (2, "I punted the # clean over the font.")
  :read  | :bull   => (1, "I tried to read the #, but only got as far as the charges.")
  :read  | :mule   => (0, "I read the # from end to end. The ending has a kick to it.")
  :ride  | :bull   => (3, "I rode the # for four seconds, and the rest of the way alone.")
  :ride  | :hearse => (1, "I rode the # to town. When I sat up, the mayor fainted.")
  :ride  | :mail   => (1, "I rode the mail, and was delivered to a widow in Leeds.")
  :rope  | :bell   => (1, "I roped the # and pulled hard. The whole parish has come to church.")
  :saw   | :cat    => (0, "I saw the #. I chose to take it in that sense.")
  :sew   | :cat    => (1, "I came at the # with one needle, and was met with eighteen.")
  :sell  | :nun    => (2, "I offered the # by the pound. The bishop would like a word.")
  :share | :sheep  => (0, "I shared the sheep with the neighbours. We have them on Tuesdays.")
  :shear | :ship   => (1, "I sheared the #, and got nine bags of barnacles and a summons.")
  :shoe  | :mole   => (2, "I shod the #. You can hear galloping under the lawn.")
  :shoe  | :hare   => (2, "I shod the #. No slower, but we can hear the cabbages being stolen.")
  :shoo  | :aunt   => (3, "I chased the # off with a broom. You have been cut out of the will.")
  :shoo  | :crone  => (2, "I shooed the #. I was a toad until Thursday.")
  :shoo  | :heir   => (1, "I shooed the # off the land, and was told to wait and see.")
  :sow   | :boat   => (1, "I buried the # in the top field, and expect a navy by autumn.")
  :sow   | :bone   => (1, "I sowed the #. So far only the dog has come up.")
  :wed   | :beet   => (2, "I have wed the #. The bride blushed all through the service.")
  :wed   | :onion  => (2, "I have wed the #. Everybody cried.")
  :wed   | :nun    => (0, "I proposed to the #, but there is Somebody else.")
  else             => none
}

table stock_antic(verb: Verb, kind: Kind) -> (Cost, Str) {
  :buy   | :person                    => (0, "I asked the price of the #, and was shown the door.")
  :buy   | :building                  => (1, "The # cost more than we have, so I bought a picture.")
  :buy   | _                          => (2, "I paid good money for the #. We had plenty already.")
  :obey  | :person                    => (0, "I obeyed the # in all things, and was chiefly told to go away.")
  :obey  | :beast or :pest            => (0, "I obeyed the #, and have spent the month in a ditch.")
  :obey  | _                          => (0, "I stood before the # all week, awaiting instructions.")
  :feed  | :beast or :person          => (1, "I fed the #, and now I am followed everywhere.")
  :feed  | :pest                      => (2, "I fed the #. Word has got round, and relatives are arriving.")
  :feed  | _                          => (1, "I offered the # a spoonful of porridge. No appetite. I am worried.")
  :grate | :crop or :goods            => (0, "I grated the #, and some of my thumb.")
  :grate | :building or :gear         => (1, "I have begun to grate the #. Please send more graters.")
  :grate | _                          => (1, "I approached the # with the grater, and we both thought better of it.")
  :greet | :person                    => (0, "I greeted the #, and we agreed about the weather.")
  :greet | _                          => (0, "I bowed to the # and gave your regards. There was a painful silence.")
  :mend  | :building or :gear         => (1, "I found nothing wrong with the #, so I had to start there.")
  :mend  | :person                    => (1, "I offered to mend the #, and read out a list of the faults.")
  :mend  | _                          => (1, "I mended the # with glue and string. You would hardly notice.")
  :mind  | :beast or :person or :pest => (0, "I minded the #. In fact I minded very much.")
  :mind  | _                          => (0, "I sat up with the # all night, and sang a little.")
  :milk  | :person                    => (2, "I explained your order to the #. My hearing is on Monday.")
  :milk  | _                          => (0, "I warmed my hands, but could not find where one milks the #.")
  :paint | :building or :gear         => (1, "I painted the #, and then leaned there to admire it.")
  :paint | _                          => (1, "I painted the # blue. You did not say which colour.")
  :punt  | :gear                      => (1, "I punted the # to the middle of the lake, and swam home.")
  :punt  | :building                  => (0, "I gave the # my best kick. I am told the toe will heal.")
  :punt  | _                          => (1, "I punted the # over the hedge. A personal record.")
  :raid  | :building                  => (1, "I raided the # at dawn, and took myself prisoner.")
  :raid  | _                          => (1, "I raided the # by moonlight, and was driven off with losses.")
  :read  | :person                    => (0, "I read the # like a book, and did not care for the plot.")
  :read  | _                          => (0, "I read the # twice. There is not much of a story.")
  :ride  | :beast                     => (0, "I rode the # round the yard, to general dismay.")
  :ride  | :person                    => (2, "I rode the # as far as the crossroads. We are not speaking.")
  :ride  | _                          => (0, "I saddled the # at dawn. By dusk we had not left.")
  :reap  | :beast or :person or :pest => (1, "I went to the # with my scythe, and was misunderstood.")
  :reap  | _                          => (2, "I reaped the #. We need a new scythe.")
  :rope  | :beast or :person or :pest => (1, "I roped the #, and have seen much of the county.")
  :rope  | _                          => (0, "I roped the # at the first throw. There was hardly a struggle.")
  :saw   | :beast or :person or :pest => (0, "I saw the #. I could not bear to take it the other way.")
  :saw   | _                          => (2, "I sawed the # in half. We now have twice as many.")
  :sew   | :person or :beast or :pest => (1, "I sewed a button on the #, and was not thanked.")
  :sew   | _                          => (1, "I have hemmed the #, and added a small frill.")
  :sow   | :beast or :person or :pest => (1, "I planted the #, who came up at once, and furious.")
  :sow   | _                          => (1, "I planted the # a foot deep. Nothing yet.")
  :sell  | :person                    => (1, "I took the # to market. There were no bids, which gave offence.")
  :sell  | :building                  => (0, "I sold the #, but the buyer could not get it on his cart.")
  :sell  | _                          => (0, "I cried the # all round the market. People crossed the street.")
  :share | _                          => (1, "I shared the # with the neighbours, who took the better half.")
  :shear | :person                    => (2, "I sheared the #, and have enough for one sock.")
  :shear | _                          => (0, "I sheared the #. It was a very poor fleece.")
  :shoe  | :beast or :pest            => (1, "I shod the #, and now nobody gets any sleep.")
  :shoe  | :person                    => (2, "I shod the #. You should hear the noise on the stairs.")
  :shoe  | _                          => (1, "I could find no feet on the #, so I nailed a shoe on for luck.")
  :shoo  | :beast                     => (2, "I shooed the # out of the parish, and then paid the pound keeper.")
  :shoo  | :person or :pest           => (0, "I shooed the #, who had been leaving anyway.")
  :shoo  | _                          => (0, "I flapped my hat at the # for hours. Such nerve I never saw.")
  :wed   | :person                    => (0, "I proposed to the #, and am told I may hope, but elsewhere.")
  :wed   | _                          => (2, "I have wed the #. It is a quiet marriage, but we manage.")
  :weed  | :beast or :person or :pest => (1, "I weeded the #. That turned out to be whiskers.")
  :weed  | _                          => (0, "I weeded the #, and pulled up several things that were needed.")
}
