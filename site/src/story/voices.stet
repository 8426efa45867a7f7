// What each person says, and what's said about them.
import ../rules/cast { Person }
import ../rules/night { leg_count }

pub data Voice {
  first_impression: Str,
  // The secret as a thing ("the kitten"), and as what follows their name ("has a kitten…").
  item: Str,
  secret: Str,
  // What gets on other people's nerves, to follow "doesn't stop".
  habit: Str = "",
  small_talk: [Str; leg_count] = ["", "", "", ""],
  confession: Str = "",
  on_the_durian: Str = "",
  // What you do to cover for them.
  cover_story: Str = "",
  // What their accuser shouts, and then what they and the conductor have to say about it.
  accusation: Str,
  excuse: Str,
  ruling: Str,
  // How they begin an accusation once they have nothing left to hide.
  parting_shot: Str,
  at_the_picnic: Str,
  at_the_terminus: Str,
}

pub table voice_of(person: Person) -> Voice {
  :you    => you
  :mina   => mina
  :otto   => otto
  :priya  => priya
  :anjali => anjali
  :bruno  => bruno
  :edith  => edith
  :tall   => tall
  :lena   => lena
  :yusuf  => yusuf
}

const you = Voice {
  first_impression: "Sitting very still, with both feet on a bag.",
  item: "the durian",
  secret: "have a durian under your seat",
  accusation: "There's a DURIAN under that seat!",
  excuse: "It's a very spiky handbag.",
  ruling: "Driver! Stop the bus.",
  parting_shot: "Well, since we're sharing!",
  at_the_picnic: "You open the durian with a door key. It is perfect.",
  at_the_terminus: "You carry the durian up your grandmother's stairs. She smelled you coming, and has the plates out.",
}

const mina = Voice {
  first_impression: "Her hoodie keeps moving by itself.",
  item: "the kitten",
  secret: "has a kitten in her hoodie",
  habit: "squeaking",
  small_talk: [
    "That noise? Hiccups. I get very high hiccups.",
    "Do you know if milk travels well? Just wondering.",
    "Ow. No, nothing. Ow.",
    "What do you think of Biscuit, as a name? For a person.",
  ],
  confession: "I found him behind the depot. He's so small. Look, he's waving.",
  on_the_durian: "Oh, thank goodness. I thought it was coming from my hoodie.",
  cover_story: "You meow loudly several times, and explain that it's your ringtone.",
  accusation: "There's a KITTEN in that hoodie!",
  excuse: "He's under five! He rides free!",
  ruling: "Livestock. Bylaw nine.",
  parting_shot: "If Biscuit's in trouble, everyone is!",
  at_the_picnic: "Mina's kitten sniffs the durian once, and tries to bury it.",
  at_the_terminus: "Mina walks home slowly, so as not to wake her hoodie.",
}

const otto = Voice {
  first_impression: "Keeps his thumb over most of his ticket.",
  item: "the ferry ticket",
  secret: "is traveling on a ferry ticket",
  habit: "rustling that ticket",
  small_talk: [
    "Forty years a proofreader. Nothing gets past me.",
    "Calm crossing so far. Journey. Calm journey.",
    "One ticket is much like another, I always say.",
    "Does this bus go near any water at all?",
  ],
  confession: "It's a ticket for the ferry. I wondered why the gangway was so short.",
  on_the_durian: "A fruit? I had assumed that something had died.",
  cover_story: "You remark loudly that the new bus tickets all have boats on them.",
  accusation: "That man's ticket is for a FERRY!",
  excuse: "It has been raining a good deal.",
  ruling: "Not valid on land, sir.",
  parting_shot: "I shall not go down with this ship alone!",
  at_the_picnic: "Otto serves the durian in slices, on his ticket.",
  at_the_terminus: "Otto thanks the driver for a very smooth crossing.",
}

const priya = Voice {
  first_impression: "Sunglasses, at midnight. Ducks whenever row two moves.",
  item: "the disguise",
  secret: "is hiding from her sister in row two",
  habit: "ducking and bobbing",
  small_talk: [
    "Could you lean a bit to the left? And stay there?",
    "I'm an only child. Why do you ask?",
    "It's very bright in here, for midnight.",
    "Don't say my name. Call me Denise.",
  ],
  confession: "That's my sister in row two. I told her I'd moved to Portugal.",
  on_the_durian: "Good. Nobody will come near this part of the bus.",
  cover_story: "You greet her warmly as Denise, and ask after her six brothers.",
  accusation: "SHE's hiding from her sister in row two!",
  excuse: "Olá. No hablo… oh, hello, Anjali.",
  ruling: "Traveling in disguise. Tut.",
  parting_shot: "Oh, we're being honest now, are we?",
  at_the_picnic: "Priya takes off her sunglasses, and finds that there are stars.",
  at_the_terminus: "Priya gets off last, and walks away behind a newspaper.",
}

const anjali = Voice {
  first_impression: "Misses nothing. Her handbag clinks at every bump.",
  item: "the teapot",
  secret: "has the family teapot that she swore was lost",
  habit: "clinking",
  small_talk: [
    "My sister is in Portugal. She never sends a photograph.",
    "Could the driver possibly go around the potholes?",
    "I can smell a lie, you know. I can smell most things.",
    "Families fall out over the silliest objects.",
  ],
  confession: "It's Grandmother's teapot. I told them all that the movers lost it.",
  on_the_durian: "I knew it. I'd narrowed it down to that or the drains.",
  cover_story: "You jingle your keys at every pothole, to drown out the clinking.",
  accusation: "She's got the family TEAPOT!",
  excuse: "It has only just turned up. In my bag.",
  ruling: "Undeclared crockery.",
  parting_shot: "I wasn't going to mention it, BUT.",
  at_the_picnic: "Anjali makes tea for everyone. It seems a waste not to.",
  at_the_terminus: "Anjali clinks away into the dawn.",
}

const bruno = Voice {
  first_impression: "A very large man, with crumbs in his beard.",
  item: "the sandwich",
  secret: "has eaten most of the conductor's sandwich",
  habit: "chewing",
  small_talk: [
    "Mmf. Evening.",
    "Would you say that a thing left on a ledge belongs to anyone?",
    "He looks hungry, doesn't he? The conductor. Poor man.",
    "I don't even like pickle, that's the tragedy.",
  ],
  confession: "It was the conductor's sandwich. It had a little flag with his name on.",
  on_the_durian: "Is that the kind you can eat? Only asking.",
  cover_story: "You tell everyone about the enormous seagull that you saw by the door.",
  accusation: "HE ate your sandwich!",
  excuse: "I saved you the flag.",
  ruling: "My wife made that.",
  parting_shot: "Why's everyone looking at me?",
  at_the_picnic: "Bruno has thirds, and asks whether the husk is spoken for.",
  at_the_terminus: "Bruno leaves a coin and a very small flag on the ledge.",
}

const edith = Voice {
  first_impression: "Times every stop, and writes it in her knitting pattern.",
  item: "the railway badge",
  secret: "is a spy for the railway",
  habit: "clicking that stopwatch",
  small_talk: [
    "Four minutes late, dear. Not that I'm counting.",
    "And how would you rate the legroom, from one to ten?",
    "Such a lot of corners. One doesn't get that with rails.",
    "Just a harmless old lady, me. Speak into the brooch.",
  ],
  confession: "Railway Intelligence, dear. Thirty-one years under cover.",
  on_the_durian: "How interesting. Is that with one R?",
  cover_story: "You introduce her as your aunt, who has always adored buses.",
  accusation: "That woman is a SPY for the railway!",
  excuse: "You'll get nothing but my name and platform.",
  ruling: "On MY bus.",
  parting_shot: "My cover's blown, so here's my report.",
  at_the_picnic: "Edith mentions that there's a train in twenty minutes.",
  at_the_terminus: "Edith murmurs into her brooch that there was nothing to report.",
}

const tall = Voice {
  first_impression: "Seven feet tall. His stomach sometimes giggles.",
  item: "the other child",
  secret: "is two children in a raincoat",
  habit: "giggling",
  small_talk: [
    "Good evening. I have just been at the business.",
    "Taxes, eh? I do them all the time.",
    "My knees would like to know if we're nearly there.",
    "I'm allowed up as late as I like, at my age.",
  ],
  confession: "I'm nine. That's Kevin down there. We could only afford one ticket.",
  on_the_durian: "Cool! I mean, how adult.",
  cover_story: "You ask loudly after his mortgage, and say you were at college together.",
  accusation: "That man is TWO CHILDREN!",
  excuse: "Run, Kevin!",
  ruling: "That's two half fares, gentlemen.",
  parting_shot: "Not fair! I'm telling!",
  at_the_picnic: "Both halves of Mr. Tall dare each other to try it, while you call their mother.",
  at_the_terminus: "Mr. Tall is met by his mother, and sent to both of his beds.",
}

const lena = Voice {
  first_impression: "A tiara, a denim jacket, and a phone that won't stop.",
  item: "the wedding cake",
  secret: "has run from her wedding with the cake",
  habit: "buzzing",
  small_talk: [
    "This? It's my everyday tiara.",
    "How far does this bus go? Is there one that goes further?",
    "Ninety missed calls. People are so chatty.",
    "Never marry a man who irons his socks.",
  ],
  confession: "I got as far as “I”. Then I took the cake and ran.",
  on_the_durian: "That's still not the worst decision on this bus.",
  cover_story: "You answer her phone, and tell the caller that this is a tire shop.",
  accusation: "She's the runaway BRIDE! She's got the cake!",
  excuse: "I only popped out for some air.",
  ruling: "Cakes of three tiers need their own seat.",
  parting_shot: "Speak now, is it? Fine!",
  at_the_picnic: "Lena cuts the cake. It's the best reception she could have had.",
  at_the_terminus: "Lena switches off her phone, and goes to look for a fork.",
}

const yusuf = Voice {
  first_impression: "Has a dreadful cold. Dings faintly when he sneezes.",
  item: "the bell",
  secret: "has pulled the bus's bell clean off",
  habit: "sniffling",
  small_talk: [
    "Sbell? What sbell? I can't sbell a thing.",
    "They don't build these buses very strongly, do they?",
    "By stop was an hour ago. It's fine.",
    "Atchoo! (Ding.) Pardod be.",
  ],
  confession: "I only pulled it gently. Now I have the bell, and no way to get off.",
  on_the_durian: "I'll have to take your word for it.",
  cover_story: "You say “ding” whenever he sneezes, as though it were a custom of yours.",
  accusation: "HE broke the bell! It's in his scarf!",
  excuse: "Atchoo! (Ding.)",
  ruling: "Company property, that.",
  parting_shot: "It's dot just be!",
  at_the_picnic: "Yusuf's nose clears for the first time in weeks. He wishes that it hadn't.",
  at_the_terminus: "Yusuf gets off at last, eleven miles from home.",
}
