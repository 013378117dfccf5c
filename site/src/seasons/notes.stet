// What people write to the travelers, and what the travelers say when it catches up with them.
import ../rules/card { Note }
import ../rules/travelers { Traveler }

fn note(message: Str, signed: Str, reply: Str) -> Note { Note { message, signed, reply } }

pub fn notes_to(traveler: Traveler) -> List<Note> {
  match traveler {
    :odile => [
      note(
        "You left your top C in the dressing room. We are keeping it warm.",
        "Stage door",
        "So that's where it went. I have been miming it all week.",
      ),
      note(
        "The parrot has learned your second act, and the neighbors prefer it.",
        "Mother",
        "He always did rush the tempo.",
      ),
      note(
        "I was the man in row F who fainted. May I call on you?",
        "Row F",
        "Tell him to bring his own cushion.",
      ),
    ]
    :pim => [
      note(
        "The cocoons in your desk have hatched. The faculty has moved to the lawn.",
        "The Dean",
        "All four hundred? Oh, well done, girls!",
      ),
      note(
        "Your good overcoat is now mostly a collar. I think you know why.",
        "Mrs. Tibb",
        "They were hungry, Mrs. Tibb.",
      ),
      note(
        "We can't name another moth after your landlady. People are talking.",
        "The Society",
        "But it has her eyebrows.",
      ),
    ]
    :bruno => [
      note(
        "You said that you were going out for a newspaper. That was in autumn.",
        "Hilda",
        "They hadn't got the one I like.",
      ),
      note(
        "The new captain asks which end is the front. Please advise.",
        "The crew",
        "The pointed one. Heaven help them.",
      ),
      note(
        "Grandpa, I lost a tooth and put it in a bottle. Look out for it.",
        "Nell, age 6",
        "I shall post a double watch.",
      ),
    ]
    :wren => [
      note(
        "One of your sandbags has come down in my soup. Do you want it back?",
        "The Bishop",
        "Keep it, with my compliments.",
      ),
      note(
        "Saw you go over on Tuesday. I waved the tablecloth. Wear a scarf.",
        "Papa",
        "I thought that somebody was surrendering.",
      ),
      note(
        "Your anchor has our weathercock. The town no longer knows the wind.",
        "The Mayor",
        "Northeast, and freshening.",
      ),
    ]
    :zoltan => [
      note(
        "The volunteer from the matinee has still not reappeared. His wife is calm.",
        "Box office",
        "Has anyone tried the other hat?",
      ),
      note(
        "There were two rabbits when you left. There are now thirty-one.",
        "Your sister",
        "My finest trick, and I missed it.",
      ),
      note("Is this your card?", "A rival", "Curse him. It is."),
    ]
    :agnes => [
      note(
        "The quince has set! We rang the church bell. Come home and see.",
        "Cousin Dot",
        "I'll believe it when I've seen it wobble.",
      ),
      note(
        "About my second prize. I have engaged a lawyer.",
        "Col. Damson",
        "It was a chutney, and he knows it.",
      ),
      note(
        "We found the jar marked DO NOT OPEN. How do we get it back in?",
        "The twins",
        "Stand perfectly still until I'm home.",
      ),
    ]
  }
}
