// Splits each of its arguments, or some samples if it has none, and prints the alternatives.

import respace { Restorer }

// Real use needs thousands of words, counted in text like yours.
const counted_text = """
  the 5000 a 2500 in 2000 is 1000 i 900 it 900 was 800 we 400 this 500 so 300 no 250 now 150
  here 150 where 100 nowhere 10 new 150 york 20 love 60 pen 10 island 15 land 30 top 40 songs 10
  of 3000 test 30 late 20 went 40 home 60 don't 100 know 100 experts 8 expert 10 exchange 12
  """

const samples: List<Text> = [
  "#ilovenewyork",
  "expertsexchange.com",
  "Top10SongsOf2027",
  "Itwaslate,sowewenthome.Idon'tknowZorblyx.",
]

fn word_counts() -> List<(Text, Int)> {
  var counts = List<(Text, Int)>()
  for entry in counted_text.words().list().chunks(2) {
    counts.push((entry[0], entry[1].to_int() else panic("each word has a count")))
  }

  counts
}

fn main() {
  restorer = Restorer.new(word_counts(), pairs: [("new", "york", 15), ("i", "love", 30)])
  texts: List<Text> = Env.args().map(argument => "{argument}")
  for text in if texts.is_empty() { samples } else { texts } {
    Console.print(text)
    for division in restorer.divisions(text, limit: 3) {
      Console.print("{"{division.cost}".pad_start(7)}  {division.text}")
    }
  }
}
