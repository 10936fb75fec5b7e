// What the comic says on stage. Any story's setup can be followed by any other's punchline. Both
// only allude to their stories, so they make no sense unless you were there.
import ./stories { Story }

pub table setup(story: Story) -> Str {
  :wedding_cake => "I hear the wedding cake serves forty and seats one."
  :postbox      => "I gather Agnes very nearly went out with the last collection."
  :barrel       => "First time in thirty years that the drinks have been on Bert."
  :swan         => "I see the pub has a new landlord. Long neck, very firm."
  :bell_rope    => "Sorry I'm late. I was told the show began at thirty-one o'clock."
  :sermon       => "Somebody has finally got through one of the vicar's sermons."
  :kettle       => "Dot is deeply hurt by that letter she hasn't read."
  :teeth        => "Lovely bakery. It's the first time a bun has smiled at me."
  :horseshoe    => "Ezra's had a lucky day. He's brought his own cushion."
  :duckling     => "The choir has found its new soprano, and he also shoes horses."
  :pumpkin      => "They do say Flo's vegetables are rich in iron."
  :pig          => "Marvelous public transport you have here. There's a pig every ten minutes."
  :handcuffs    => "You can all sleep safely tonight. The pump is in custody."
  :tarts        => "Police say the thief is about Gus's height, and always one step ahead."
  :spelling     => "Be kind to Hattie. She's had one L of a day."
  :safety_talk  => "I do admire a teacher who immerses herself in her subject."
  :wig          => "Three cheers for the mayor, who has finally provided some housing."
  :ribbon       => "The mayor promised we'd be seeing more of him, and he's kept his word."
  :organ        => "Did you catch the doctor's recital? She plays by ear. And cheek."
  :handwriting  => "I saw the doctor about my cough. I'm to lick two a day, first class."
  :tuba         => "It's nice to see young Kit really getting into music."
  :bicycle      => "You must have the best-informed ducks in the county."
  :pike         => "Congratulations to Len on his catch: twelve feet long, with oars."
  :doorway      => "At last we know the size of Len's fish: exactly one door."
}

pub table punchline(story: Story) -> Str {
  :wedding_cake => "Agnes took it very hard. She ended up in tiers."
  :postbox      => "Agnes has written to complain. She's delivering it by hand."
  :barrel       => "Bert isn't bitter about it. He only smells that way."
  :swan         => "Bert offered to pay for the damage, until he saw the size of the bill."
  :bell_rope    => "I mentioned it to the vicar. He said it rang a bell."
  :sermon       => "The vicar has a few words on the subject. They should be out by Thursday."
  :kettle       => "I wanted the whole village to know, so I marked it Private and posted it."
  :teeth        => "Dot had something biting to say, but she'd left it at the bakery."
  :horseshoe    => "I asked Ezra what he'd do. He said he'd turn the other cheek."
  :duckling     => "We did send for Ezra, but there was a duckling in the way."
  :pumpkin      => "Flo says she can smooth it all over. She's just fetching her pumpkin."
  :pig          => "Flo saw the whole thing go by. Twice. Backward."
  :handcuffs    => "Gus would have come, but the pump was still helping with his inquiries."
  :tarts        => "Gus did look into it, but I'm afraid he's eaten the evidence."
  :spelling     => "Hattie calls it a disgrace. That's with two S's and a K."
  :safety_talk  => "Hattie's giving a talk on it. She'll be going into some depth."
  :wig          => "I told the mayor to keep his hair on. Apparently it's occupied."
  :ribbon       => "The mayor assures me that there will be no cover-up."
  :organ        => "I told the doctor, and it really struck a chord. For eleven minutes."
  :handwriting  => "The doctor has written a full report. Or it may be a recipe for soup."
  :tuba         => "I asked Kit for a comment. He said: oom-pah."
  :bicycle      => "It'll all be in the paper. Kit expects it to make quite a splash."
  :pike         => "Len says that's nothing. He once caught one with seats."
  :doorway      => "How big a scandal is it? Ask Len. But ask him outdoors."
}
