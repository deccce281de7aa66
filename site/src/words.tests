import test_tabs
import ./model
import ./playing { badge, haul, marks, next_hour, open_date, ride, scoreboard }

test "the list has only words of two to six capital letters, in order and without repeats" {
  expect all.size > 15_000
  expect all.all(word => 2 <= word.size <= 6 and word.bytes.all(letter => letter is 'A'..='Z'))
  for i in 1..all.size {
    expect (all[i - 1].size, all[i - 1][..]) < (all[i].size, all[i][..])
  }
}

test "each letter in the rack can be used only once" {
  expect can_make("KAYAK", "AAKKVY")
  expect not can_make("KAYAK", "AKKVY")
  expect not can_make("KAYAK", "")
}

test "a V and two Ks make nothing" { expect makeable(all, each(2..=6), "VKK").is_empty() }

test "a rack makes just the words of the length that's asked for" {
  expect makeable(all, 3, "TACV") == ["ACT", "CAT", "VAC", "VAT"]
  expect makeable(all, 2, "TACV") == ["AT", "TA"]
  expect makeable(all, 5, "TACV").is_empty()
}

test "the 23 coarse words are all still listed" {
  expect Set.of(coarse).size == 23 and coarse.all(word => is_listed(all, word))
}

test "no coarse word is in alphabetical order, as the letters of a suggested load are" {
  expect not coarse.any(word => word.bytes.is_sorted())
}

// Hints pass over only the 23, so the game would offer any of these that was added.
test "no other word that's unfit to show is listed" {
  expect model.unfit_words().filter(word => all.has(word)) == coarse
}

// The words that a player would expect. The first line has the game's own, and the second has those
// that players have missed. The rest were written down by subject, and not taken from the list.
const everyday = """
  go bike bikes rode riding vowels rolled hilly van harbor kayak
  fun dug dirt beings dun elan felts navels solids vends

  one two three four five six seven eight nine ten eleven twelve twenty thirty forty fifty sixty
  ones twos threes fours fives sixes sevens eights nines tens first firsts second third half dozen

  red orange yellow green blue purple pink brown black white gray grey gold silver
  big small tall short fat thin hot cold warm cool wet dry hard soft stiff fast slow old new young
  happy sad angry glad shy shyest sly slyest brave brainy silly whiny funny fun kind mean rich poor

  mom mum dad nana papa gran gramps aunt uncle cousin sister baby kid kin boy girl man men woman
  head hair face eye ear nose mouth lip tooth teeth chin neck arm elbow hand thumb leg knee foot feet
  toe tummy skin bone blood bowel sinews cough coughs colds sneeze itch rash pus stye sore ache

  cat dog puppy kitten cow pig sheep goat horse neigh neighs hen duck goose geese mouse mice rat fox
  wolf bear lion tiger zebra monkey frog froggy toad snake fish shark whale crab bee ant fly midges
  tree leaf bush grass flower rose seed mud dirt sand rock hill river rapids lake sea sun moon star
  rain snow wind storm cloud fog ice fire smoke day night dawn dusk week month year spring winter

  bread toast jam egg milk cheese butter rice pasta pizza pitta soup stew pie cake candy apple pear
  plum grape lemon melon carrot potato pea bean corn nut salt sugar tea cuppa juice water lunch
  house home room door window wall floor roof bed chair table sofa lamp sink bath loo towel soap
  hat cap coat shirt sock shoe boot dress skirt jeans hoody hankie zip button pocket glove scarf
  ball bat doll toy kite yoyo pogo hula kart swing slide game dice card puzzle dibs baddie goodie
  book page pen pencil paper glue desk class school basics test sum word letter story song riffs
  car bus van bike train boat ship plane road street bridge town shop park farm zoo phone ebook

  be am is are was were been beat become became begin began begun bend bent bet bite bit bitten bleed
  bled blow blew blown break broke broken breed bred bring build built burn burnt burst buy bought
  catch caught choose chose chosen cling clung come came cost creep crept cut deal dealt dig dug do
  did done draw drew drawn dream dreamt drink drank drunk drive drove driven eat ate eaten fall fell
  fallen feed fed feel felt fight fought find found flee fled fling flung flew flown forget forgot
  freeze froze frozen get got give gave given go went gone grind ground grow grew grown hang hung
  have has had hear heard hide hid hidden hit hold held hurt keep kept kneel knelt know knew known
  lay laid lead led leap leapt leave left lend lent let lie lain light lit lose lost make made meant
  meet met pay paid put quit read ride rode ridden ring rang rung rise rose risen run ran say said
  see saw seen seek sought sell sold send sent set sew sewn shake shook shaken shine shone shoot shot
  show shown shrink shrank shut sing sang sung sank sunk sit sat sleep slept slid sling slung speak
  spoke spoken speed sped spend spent spin spun spit spat split spread sprang stand stood steal stole
  stolen stick stuck sting stung stink stank strike struck swear swore sworn sweep swept swim swam
  swum swung take took taken teach taught tear tore torn tell told think throw threw thrown tread
  trod wake woke woken wear wore worn weave wove woven weep wept win won wound wring wrung write wrote
  """

test "everyday words are listed, with their endings and every form of the irregular verbs" {
  wanted = everyday.upper_ascii().words().list().map(word => Text(word))
  expect wanted.filter(word => not is_listed(all, word)) == []
  for word in ["", "A", "VKK", "bike", "BIKEZ"] { expect not is_listed(all, word) }
}

test "a verb that's listed with ED is listed with S too, if that fits" {
  listed = Set.of(all)
  lacking = all.filter(word => {
    is_verb = word.size >= 3 and listed.has("{word}ED") and not listed.has("{word}E")
    is_verb and not listed.has("{word}S") and not listed.has("{word}ES")
  })

  expect lacking == []
}

test "FUN and DIRT can be ridden" with test_tabs {
  (date, group, word, fare) =
    each(("2027-02-04", "Cheesemakers", "FUN", "$18"), ("2027-03-24", "Monks", "DIRT", "$20"))
  tab = open_date(date)
  ride(tab, group, word)
  expect scoreboard(tab).starts_with("8 am|{word.size} of ") and scoreboard(tab).ends_with(fare)
}

test "a group with D, U and G isn't impossible" with test_tabs {
  tab = open_date("2027-01-25")
  haul(tab, "Market", "OATF", "Harbor")
  expect marks(tab).contains("Birdwatchers Ready")
  next_hour(tab)
  expect badge(tab, "Birdwatchers") == "Can ride"
  ride(tab, "Birdwatchers", "DUG")
  expect scoreboard(tab).ends_with("|$15")
}
