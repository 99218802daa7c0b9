// The proofs stop at her beliefs, so these tests see that each is put into the right words.

fn asked(line: Line) -> Asked { Asked { asker: :captain, line } }

test tell_idea {
  :appears(:rose)                      => "The rose comes into the picture."
  :looks(:butler, :soup)               => "The butler looks at the soup."
  :looks(:butler, none)                => "The butler looks at something, but I never saw what."
  :says(:captain, :love_you, :soup)    => "The captain swears undying love to the soup."
  :says(:captain, :marry_me, none)     => "The captain proposes to thin air."
  :says(:captain, :carry_me, :butler)  => "The captain asks to be carried by the butler."
  :says(:butler, :more_soup, :spaniel) => "The butler offers a second helping to the spaniel."
  :feels(:heroine, :longing, :soup)    => "The heroine longs for the soup."
  :feels(:heroine, :joy, :soup)        => "The heroine is delighted with the soup."
  :feels(:heroine, :sorrow, :soup)     => "The heroine grieves over the soup."
  :feels(:butler, :guilt, :soup)       => "The butler feels guilty about the soup."
  :feels(:heroine, :boredom, :soup)    => "The heroine is bored stiff by the soup."
  :feels(:heroine, :disgust, :soup)    => "The heroine is revolted by the soup."
  :feels(:heroine, :anger, :soup)      => "The heroine is furious with the soup."
  :seems_guilty(:spaniel)              => "The spaniel has a guilty face."
  :holds(:soup, :ring)                 => "The soup has the ring in it."
  :holds(:spaniel, :rose)              => "The spaniel has the rose."
  :passes(:butler, :rose, :heroine)    => "The rose passes from the butler to the heroine."
  :passes(:butler, :ring, :soup)       => "The butler drops the ring in the soup."
  :passes(:soup, :ring, :butler)       => "The butler fishes the ring out of the soup."
}

expect tell_idea(:feels(:heroine, :longing, none))
  == "The heroine longs for something, but I came in too late to see what."

test "an answer is told as the answer that it was, to the question that was asked" {
  (reply, question, words): (Reply, Asked?, Str) = each(
    (:yes, asked(:marry_me), "says yes to the captain"),
    (:no, asked(:marry_me), "says no to the captain"),
    (:yes, asked(:carry_me), "is thrilled to carry the captain"),
    (:no, asked(:carry_me), "refuses to carry the captain"),
    (:yes, asked(:more_soup), "passionately accepts a second helping from the captain"),
    (:no, asked(:more_soup), "passionately rejects a second helping from the captain"),
    (:no, none, "says no, though nobody has asked anything"),
  )
  expect tell_idea(:answers(:heroine, reply, question)) == "The heroine {words}."
}

test "a verdict is told the right way round" {
  (relation, words): (Relation, Str) = each(
    (:loves, "The butler is in love with the captain."),
    (:engaged_to, "The butler is going to marry the captain."),
    (:refused, "The butler has turned the captain down."),
    (:intruded_on, "The butler answered the captain's proposal, but it was put to another."),
    (:jealous_of, "The butler is jealous of the captain."),
    (:robbed, "The butler stole the ring from the captain."),
  )
  expect tell_verdict(Verdict { who: :butler, relation, whom: :captain }).starts_with(words)
}

test "no aside about a love gives away anything but its two parties" {
  for lover in Thing.all {
    for beloved in Thing.all {
      aside = on_loving(lover, beloved)
      expect Thing.all.all(
        thing => thing == lover or thing == beloved or not aside.contains(" {thing.name}")
      )
    }
  }
}

test reason_for_idea {
  :holds(:butler, :ring)                    => "I saw it with my own eyes."
  :looks(:butler, :soup)                    => "People look at whatever comes next."
  :says(:butler, :more_soup, :soup)         => "People speak to whatever comes next."
  :looks(:butler, none)                     => "Nothing else came after it."
  :feels(:butler, :joy, :soup)              => "People react to whatever came before."
  :feels(:butler, :joy, none)               => "Nothing else came before it."
  :answers(:butler, :yes, asked(:marry_me)) => "That was the last question anyone else had asked."
  :answers(:butler, :yes, none)             => "Nobody else had put a question by then."
  :passes(:butler, :ring, :soup)            => "I saw it in one place, and then in the other."
}
