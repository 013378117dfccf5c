// What the travelers wire when their plans change.
import ../rules/travelers { Traveler }

pub fn excuses_of(traveler: Traveler) -> List<Text> {
  match traveler {
    :odile => [
      "Broke the chandelier on the last note. Thought it best to go.",
      "Have read the review. The critic has fled. Am in pursuit.",
      "Air here is bad for the vowels. Tour rearranged.",
    ]
    :pim => [
      "It was not a moth but a bus ticket. Starting over.",
      "Rumor of a very large lamp. Everyone will be there.",
      "Labels fell off the jars. Must collect them all again.",
    ]
    :bruno => [
      "Only offered advice. Have been put ashore.",
      "Knee says storm. Altering course.",
      "Recognized by a parrot. Cannot explain. Moving on.",
    ]
    :wren => [
      "Wind has had a better idea.",
      "Came down in a wedding. Invited on the honeymoon.",
      "Goose trouble at four thousand feet. New route follows.",
    ]
    :zoltan => [
      "Vanished rather further than intended.",
      "Sawing trick half successful. Leaving quietly.",
      "You thought you knew where I was going. Look again.",
    ]
    :agnes => [
      "Was honest about the marmalade. Police advise a change of plan.",
      "Gooseberries early this year. No time to lose.",
      "Wasps have my itinerary. Have made another.",
    ]
  }
}
