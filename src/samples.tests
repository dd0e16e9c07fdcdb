// Worlds that several files' tests use.

pub const adaeze = """
  # Salt Water
  [canon] the flood in 2071
  [canon] Adaeze is born twenty to thirty years before the flood
  # Danfo Ghosts
  Adaeze is born after 2044
  Adaeze is born in 2060
  Adaeze is born before the flood

  """

pub const lagos = """
  # The Year the Lagoon Came In, by Ngozi Eze
  [canon] The Great Flood is in 2071
  [canon] Adaeze is born twenty to thirty years before the Great Flood
  [canon] The Eko Seawall is finished 3 to 8 years before the Great Flood
  [legend] Olokun walks Third Mainland Bridge in the same year as the Great Flood
  # Makoko Rising, by Tunde Bakare
  [canon] The Makoko Republic is founded 2 to 6 years after the Great Flood
  [canon] Adaeze is elected at least 35 years after Adaeze is born
  [canon] Adaeze is elected within 10 years of the Makoko Republic is founded
  [rejected] The Eko Seawall is finished after the Great Flood
  # The Last Danfo, by Folake Adeyemi
  [canon] Baba Sule buys his danfo before the last danfo run
  [canon] The Sky Ferry opens in the 2080s
  The last danfo run is at most 2 years before the Sky Ferry opens
  Adaeze is born in 2060
  Baba Sule buys his danfo after the Eko Seawall is finished
  # Salt and Signal, by Ibrahim Lawal
  Adaeze is elected before the Great Flood
  The Yaba Oracle wakes 5 to 12 years after the Makoko Republic is founded
  The Sky Ferry opens before the Makoko Republic is founded
  Adaeze is born no earlier than 2048
  The Eko Seawall is finished before 2071

  """

// `lagos` as it reads once its flood has been renamed.
pub fn with_deluge(text: Str) -> Text {
  text.replace("The Great Flood", "The Deluge").replace("the Great Flood", "The Deluge")
}

// Each claim fits the canon of `lagos`, but together they're impossible.
pub const ferryman = """
  # The Ferryman's Daughter, by Kemi Ojo
  Kemi is born at least 3 years after the Makoko Republic is founded
  Kemi pilots the ferry at least 18 years after Kemi is born
  Kemi pilots the ferry in the same year as the Sky Ferry opens
  Kemi leaves Lagos after Kemi pilots the ferry

  """

pub const sun_and_sunrise = """
  # Sun
  Chidi marries in 2075
  # Sunrise
  The war is in 2080
  # Sun
  Chidi is probably born in 2050

  """

pub const two_wars = """
  # Sun
  The war is in 2080
  The war is in 2090
  The peace is after the war
  The peace is in 2085

  """

pub const sun_and_moon = """
  [canon] The flood is in the 2070s
  # Sun
  The flood is before 2073
  # Moon
  The flood is after 2075
  The flood is in 2090

  """

pub const two_floods = """
  [canon] The Great Flood is in 2071
  # Sun
  [canon] Tunde is born 5 years after the flood
  [legend] Olokun rises before the flood
  Tunde marries at least 20 years after Tunde is born

  """

// All that may end a line.
pub const breaks: List<Text> = [
  "\n",
  "\r",
  "\r\n",
  "\x0b",
  "\x0c",
  "\u{85}",
  "\u{2028}",
  "\u{2029}",
]

// Gaps between words that look much alike.
pub table Spacing | text: Str {
  single          | " "
  double          | "  "
  no_break        | "\u{a0}"
  tab             | "\t"
}

pub const rain = "# Rain, by Bisi\n// draft\nThe Great Flood is in 2072\nThe war is in 2090\n"
