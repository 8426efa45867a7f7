// What each person says, and what's said about them.
import ../rules/cast { Person }
import ../rules/night { leg_count }
import ../rules/secret { Secret }

pub type Voice {
  pub first_impression: Str,
  // What gets on other people's nerves, to follow "doesn't stop" or "keeps on".
  pub habit: Str = "",
  // One remark for each leg, while you don't know their secret.
  pub small_talk: [Str; leg_count] = ["", "", "", ""],
  pub on_the_durian: Str = "",
  // How they begin an accusation once they have nothing left to hide.
  pub parting_shot: Str,
  pub at_the_terminus: Str,
  telling: Telling,
}

// The words that give a secret away. The rest of a Voice may only hint at it.
pub data Telling {
  // The secret as a thing ("the kitten"), and as what follows their name ("has a kitten…").
  item: Str,
  secret: Str,
  confession: Str = "",
  // What you do to cover for them.
  cover_story: Str = "",
  // What their accuser shouts, and then what they and the conductor have to say about it.
  accusation: Str,
  excuse: Str,
  ruling: Str,
  at_the_picnic: Str,
  // One remark for each leg, once you know their secret.
  frank_talk: [Str; leg_count] = ["", "", "", ""],
  // The same once it's exposed, which it can't be until after the first leg.
  found_out_talk: [Str; leg_count - 1] = ["", "", ""],
}

pub fn telling_of(secret: Secret) -> Telling { voice_of(secret.owner).telling }

pub fn secret_sentence(secret: Secret) -> Text {
  "{secret.owner.called} {telling_of(secret).secret}."
}

// What a passenger says about somebody else's secret. The replies are for when you pass it on.
pub data Retelling { quiet_reply: Str, angry_reply: Str, gossip: Text, accusation: Str }

// Ask `sisters.retelling_of` for these, since Anjali has others.
pub fn usual_retelling(secret: Secret) -> Retelling {
  Retelling {
    quiet_reply: "No! Well, I'll keep that up my sleeve.",
    angry_reply: "Is that so? I think the conductor would like to hear that.",
    gossip: secret_sentence(secret),
    accusation: telling_of(secret).accusation,
  }
}

pub table voice_of(person: Person) -> Voice {
  :you    => you
  :mina   => mina
  :otto   => otto
  :priya  => priya
  :anjali => anjali
  :bruno  => bruno
  :edith  => edith
  :tall   => tall
  :lena   => lena
  :yusuf  => yusuf
}

const you = Voice {
  first_impression: "Sitting very still, with both feet on a bag.",
  parting_shot: "Well, since we're sharing!",
  at_the_terminus: "You carry the durian up your grandmother's stairs. She smelled you coming, and has the plates out.",
  telling: Telling {
    item: "the durian",
    secret: "have a durian under your seat",
    accusation: "There's a DURIAN under that seat!",
    excuse: "It's a very spiky handbag.",
    ruling: "Driver! Stop the bus.",
    at_the_picnic: "You open the durian with a door key. It is perfect.",
  },
}

const mina = Voice {
  first_impression: "Her hoodie keeps moving by itself.",
  habit: "squeaking",
  small_talk: [
    "That noise? Hiccups. I get very high hiccups.",
    "Do you know if milk travels well? Just wondering.",
    "Ow. No, nothing. Ow.",
    "What do you think of Biscuit, as a name? For a person.",
  ],
  on_the_durian: "Oh, thank goodness. I thought it was coming from my hoodie.",
  parting_shot: "If Biscuit's in trouble, everyone is!",
  at_the_terminus: "Mina walks home slowly, so as not to wake her hoodie.",
  telling: Telling {
    item: "the kitten",
    secret: "has a kitten in her hoodie",
    confession: "I found him behind the depot. He's so small. Look, he's waving.",
    cover_story: "You meow loudly several times, and explain that it's your ringtone.",
    accusation: "There's a KITTEN in that hoodie!",
    excuse: "He's under five! He rides free!",
    ruling: "Livestock. Bylaw nine.",
    at_the_picnic: "Mina's kitten sniffs the durian once, and tries to bury it.",
    frank_talk: [
      "It isn't hiccups, obviously. He squeaks when we go over a bump.",
      "I've got half a carton of milk up my sleeve. Is that enough, for a kitten?",
      "He's climbing my ribs. His claws are tiny, and I can feel all eighteen.",
      "I'm calling him Biscuit. My landlord is going to call him a breach of contract.",
    ],
    found_out_talk: [
      "He might as well look out of the window, now that everybody's seen him.",
      "Livestock! He weighs less than my phone.",
      "They can fine me all they like. Biscuit's coming home with me.",
    ],
  },
}

const otto = Voice {
  first_impression: "Keeps his thumb over most of his ticket.",
  habit: "rustling that ticket",
  small_talk: [
    "Forty years a proofreader. Nothing gets past me.",
    "Calm crossing so far. Journey. Calm journey.",
    "One ticket is much like another, I always say.",
    "Does this bus go near any water at all?",
  ],
  on_the_durian: "A fruit? I had assumed that something had died.",
  parting_shot: "I shall not go down with this ship alone!",
  at_the_terminus: "Otto thanks the driver for a very smooth crossing.",
  telling: Telling {
    item: "the ferry ticket",
    secret: "is traveling on a ferry ticket",
    confession: "It's a ticket for the ferry. I wondered why the gangway was so short.",
    cover_story: "You remark loudly that the new bus tickets all have boats on them.",
    accusation: "That man's ticket is for a FERRY!",
    excuse: "It has been raining a good deal.",
    ruling: "Not valid on land, sir.",
    at_the_picnic: "Otto serves the durian in slices, on his ticket.",
    frank_talk: [
      "Forty years a proofreader, and I read “ferry” as “fairly direct”.",
      "I have paid for a cabin, you know. With a porthole.",
      "It says “foot passenger” on it. I am prepared to argue that I have feet.",
      "Somewhere, a ferry is calling my name over a loudspeaker.",
    ],
    found_out_talk: [
      "Corrected in public. Me! I shall never live it down.",
      "I may as well take my thumb off the ticket. It had gone quite numb.",
      "I am drafting a letter to the ferry company. It has footnotes.",
    ],
  },
}

const priya = Voice {
  first_impression: "Sunglasses, at midnight. Ducks whenever row two moves.",
  habit: "ducking and bobbing",
  small_talk: [
    "Could you lean a bit to the left? And stay there?",
    "I'm an only child. Why do you ask?",
    "It's very bright in here, for midnight.",
    "Don't say my name. Call me Denise.",
  ],
  on_the_durian: "Good. Nobody will come near this part of the bus.",
  parting_shot: "Oh, we're being honest now, are we?",
  at_the_terminus: "Priya gets off last, and walks away behind a newspaper.",
  telling: Telling {
    item: "the disguise",
    secret: "is hiding from her sister in row two",
    confession: "That's my sister in row two. I told her I'd moved to Portugal.",
    cover_story: "You greet her warmly as Denise, and ask after her six brothers.",
    accusation: "SHE's hiding from her sister in row two!",
    excuse: "Olá. No hablo… oh, hello, Anjali.",
    ruling: "Traveling in disguise. Tut.",
    at_the_picnic: "Priya takes off her sunglasses, and finds that there are stars.",
    frank_talk: [
      "Yes, that's my sister. Lean a bit to the left, and I'll owe you forever.",
      "I do love Anjali. I just love her more from a thousand miles away.",
      "I can't see a thing in these sunglasses. I've apologized to a pole twice.",
      "Two years of Portuguese weather I've invented. I've been living in Croydon.",
    ],
    found_out_talk: [
      "Well, that's the end of Denise. I was getting fond of her.",
      "No point in ducking now. I'd forgotten that buses had a view.",
      "So everybody knows where I'm not living. I expect I'm going to Sunday lunch.",
    ],
  },
}

const anjali = Voice {
  first_impression: "Misses nothing. Her handbag clinks at every bump.",
  habit: "clinking",
  small_talk: [
    "My sister is in Portugal. She never sends a photograph.",
    "Could the driver possibly go around the potholes?",
    "I can smell a lie, you know. I can smell most things.",
    "Families fall out over the silliest objects.",
  ],
  on_the_durian: "I knew it. I'd narrowed it down to that or the drains.",
  parting_shot: "I wasn't going to mention it, BUT.",
  at_the_terminus: "Anjali clinks away into the dawn.",
  telling: Telling {
    item: "the teapot",
    secret: "has the family teapot that she swore was lost",
    confession: "It's Grandmother's teapot. I told them all that the movers lost it.",
    cover_story: "You jingle your keys at every pothole, to drown out the clinking.",
    accusation: "She's got the family TEAPOT!",
    excuse: "It has only just turned up. In my bag.",
    ruling: "Undeclared crockery.",
    at_the_picnic: "Anjali makes tea for everyone. It seems a waste not to.",
    frank_talk: [
      "Yes, it's the teapot. Somebody had to look after it properly.",
      "It's wrapped in three cardigans, and still it clinks. Grandmother never could keep quiet.",
      "I can smell a lie, and I've had to live with that one about the movers for years.",
      "It doesn't even pour well. But it's the principle of the teapot.",
    ],
    found_out_talk: [
      "Undeclared crockery, indeed. It is bone china.",
      "Let it clink. I have nothing further to muffle.",
      "I suppose I must write to the movers, and take back what I called them.",
    ],
  },
}

const bruno = Voice {
  first_impression: "A very large man, with crumbs in his beard.",
  habit: "chewing",
  small_talk: [
    "Mmf. Evening.",
    "Would you say that a thing left on a ledge belongs to anyone?",
    "He looks hungry, doesn't he? The conductor. Poor man.",
    "I don't even like pickle, that's the tragedy.",
  ],
  on_the_durian: "Is that the kind you can eat? Only asking.",
  parting_shot: "Why's everyone looking at me?",
  at_the_terminus: "Bruno leaves a coin and a very small flag on the ledge.",
  telling: Telling {
    item: "the sandwich",
    secret: "has eaten most of the conductor's sandwich",
    confession: "It was the conductor's sandwich. It had a little flag with his name on.",
    cover_story: "You tell everyone about the enormous seagull that you saw by the door.",
    accusation: "HE ate your sandwich!",
    excuse: "I saved you the flag.",
    ruling: "My wife made that.",
    at_the_picnic: "Bruno has thirds, and asks whether the husk is spoken for.",
    frank_talk: [
      "I only meant to straighten the sandwich. Then it was uneven.",
      "I've still got the crust. Do you think he'd notice if I put just that back?",
      "Every time his stomach rumbles, mine feels terrible. Full, but terrible.",
      "I'm going to make him a new sandwich. I'll make two, so that one gets there.",
    ],
    found_out_talk: [
      "Everyone's staring at my beard. They're evidence now, these crumbs.",
      "His wife made it. I wish he hadn't told me that. She's very good.",
      "I've said sorry for the sandwich four times. Is it too soon to ask for the recipe?",
    ],
  },
}

const edith = Voice {
  first_impression: "Times every stop, and writes it in her knitting pattern.",
  habit: "clicking that stopwatch",
  small_talk: [
    "Four minutes late, dear. Not that I'm counting.",
    "And how would you rate the legroom, from one to ten?",
    "Such a lot of corners. One doesn't get that with rails.",
    "Just a harmless old lady, me. Speak into the brooch.",
  ],
  on_the_durian: "How interesting. Is that with one R?",
  parting_shot: "My cover's blown, so here's my report.",
  at_the_terminus: "Edith murmurs into her brooch that there was nothing to report.",
  telling: Telling {
    item: "the railway badge",
    secret: "is a spy for the railway",
    confession: "Railway Intelligence, dear. Thirty-one years under cover.",
    cover_story: "You introduce her as your aunt, who has always adored buses.",
    accusation: "That woman is a SPY for the railway!",
    excuse: "You'll get nothing but my name and platform.",
    ruling: "On MY bus.",
    at_the_picnic: "Edith mentions that there's a train in twenty minutes.",
    frank_talk: [
      "It isn't a knitting pattern, dear. Purl means late.",
      "The railway pays me by the pothole. It's been a very good night.",
      "Between ourselves, I've grown fond of buses. It happens to agents in the field.",
      "I'm to report to a man on platform two. I shall say that you were asleep.",
    ],
    found_out_talk: [
      "Thirty-one years under cover, and unmasked on a night bus. Tsk.",
      "You may as well wave at the brooch, dear. Everyone else has.",
      "The railway will deny all knowledge of me. I expect I'll be put on Lost Property.",
    ],
  },
}

const tall = Voice {
  first_impression: "Seven feet tall. His stomach sometimes giggles.",
  habit: "giggling",
  small_talk: [
    "Good evening. I have just been at the business.",
    "Taxes, eh? I do them all the time.",
    "My knees would like to know if we're nearly there.",
    "I'm allowed up as late as I like, at my age.",
  ],
  on_the_durian: "Cool! I mean, how adult.",
  parting_shot: "Not fair! I'm telling!",
  at_the_terminus: "Mr. Tall is met by his mother, and sent to both of his beds.",
  telling: Telling {
    item: "the other child",
    secret: "is two children in a raincoat",
    confession: "I'm nine. That's Kevin down there. We could only afford one ticket.",
    cover_story: "You ask loudly after his mortgage, and say you were at college together.",
    accusation: "That man is TWO CHILDREN!",
    excuse: "Run, Kevin!",
    ruling: "That's two half fares, gentlemen.",
    at_the_picnic: "Both halves of Mr. Tall dare each other to try it, while you call their mother.",
    frank_talk: [
      "I don't really have a business. I have a hamster.",
      "What ARE taxes? Kevin thinks they're the cars with the light on top.",
      "It's Kevin's turn on top, but he can't do the voice.",
      "We've never been up this late. Kevin's asleep, so I can't stand up.",
    ],
    found_out_talk: [
      "We're in SO much trouble. Kevin says it was my idea.",
      "At least we can undo the raincoat now. Kevin hadn't seen any of the trip.",
      "Do they tell your mom, when you get found out? They do, don't they?",
    ],
  },
}

const lena = Voice {
  first_impression: "A tiara, a denim jacket, and a phone that won't stop.",
  habit: "buzzing",
  small_talk: [
    "This? It's my everyday tiara.",
    "How far does this bus go? Is there one that goes further?",
    "Ninety missed calls. People are so chatty.",
    "Never marry a man who irons his socks.",
  ],
  on_the_durian: "That's still not the worst decision on this bus.",
  parting_shot: "Speak now, is it? Fine!",
  at_the_terminus: "Lena switches off her phone, and goes to look for a fork.",
  telling: Telling {
    item: "the wedding cake",
    secret: "has run from her wedding with the cake",
    confession: "I got as far as “I”. Then I took the cake and ran.",
    cover_story: "You answer her phone, and tell the caller that this is a tire shop.",
    accusation: "She's the runaway BRIDE! She's got the cake!",
    excuse: "I only popped out for some air.",
    ruling: "Cakes of three tiers need their own seat.",
    at_the_picnic: "Lena cuts the cake. It's the best reception she could have had.",
    frank_talk: [
      "All right, it's a wedding tiara. The veil's in a hedge somewhere.",
      "I didn't plan to take the cake. It was just the only one there that I trusted.",
      "That's his mother calling. She doesn't want me back, only the cake stand.",
      "He'd ironed his vows. I saw the crease, and my legs just went.",
    ],
    found_out_talk: [
      "Yes, I'm the bride. No, there won't be speeches.",
      "That's twice today that a whole aisle has turned around to look at me.",
      "Now that everyone's seen the cake, I suppose they'll all want a slice.",
    ],
  },
}

const yusuf = Voice {
  first_impression: "Has a dreadful cold. Dings faintly when he sneezes.",
  habit: "sniffling",
  small_talk: [
    "Sbell? What sbell? I can't sbell a thing.",
    "They don't build these buses very strongly, do they?",
    "By stop was an hour ago. It's fine.",
    "Atchoo! (Ding.) Pardod be.",
  ],
  on_the_durian: "I'll have to take your word for it.",
  parting_shot: "It's dot just be!",
  at_the_terminus: "Yusuf gets off at last, eleven miles from home.",
  telling: Telling {
    item: "the bell",
    secret: "has pulled the bus's bell clean off",
    confession: "I only pulled it gently. Now I have the bell, and no way to get off.",
    cover_story: "You say “ding” whenever he sneezes, as though it were a custom of yours.",
    accusation: "HE broke the bell! It's in his scarf!",
    excuse: "Atchoo! (Ding.)",
    ruling: "Company property, that.",
    at_the_picnic: "Yusuf's nose clears for the first time in weeks. He wishes that it hadn't.",
    frank_talk: [
      "The bell's id by scarf. I'b tryidg dot to dod.",
      "I tried stickidg it back od with a cough drop. It held for a bidute.",
      "I could ridg for by stop ady tibe. That's the cruel part.",
      "If I sdeeze, the driver slows dowd. I've dever had so buch power.",
    ],
    found_out_talk: [
      "Well, everybody dows. I cad sdeeze as loud as I like. (Ding.)",
      "Cobpady property, he says. I was odly keepidg it warb.",
      "They're sedding be a bill for the bell. At least I thidk that's what he said.",
    ],
  },
}

test "every passenger has a confession and a cover story" {
  for person in Person.all.filter(person => person != :you) {
    telling = voice_of(person).telling
    expect telling.confession != "" and telling.cover_story != ""
  }
}
