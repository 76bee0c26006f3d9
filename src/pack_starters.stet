// The starters that come with the packs' topics. They aren't in share/ with those, since a
// latecomer could then read in the page's code which topic a starter belongs to.

pub fn pack_starters(topic: Str) -> List<Text> {
  match topic {
    // Dinner party
    "The hosts are getting divorced" => [
      "What's the secret of a happy marriage?",
      "When's your next anniversary?",
      "Don't those two make a lovely couple?",
    ]
    "Sam was fired this morning" => [
      "Any chance of a promotion this year?",
      "Early start tomorrow?",
      "So, what do you do for a living?",
    ]
    "The lasagna is inedible" => [
      "Who's for seconds?",
      "Could I have the recipe?",
      "Don't you just love Italian food?",
    ]
    "Priya lost her savings on crypto" => [
      "Planning to retire early?",
      "Got anything put by for a rainy day?",
      "What's the best risk you ever took?",
    ]
    "The dog sitter lost the dog" => [
      "Who feeds your pets when you're away?",
      "Been on any nice walks lately?",
      "Isn't it lovely to come home to a wagging tail?",
    ]
    "Martin's new toupee" => [
      "Windy out, isn't it?",
      "Who's your barber?",
      "Which shampoo do you swear by?",
    ]
    "Jo reversed into the host's car" => [
      "Did you pass your driving test first time?",
      "Tight squeeze in the driveway, isn't it?",
      "Does anyone know a good mechanic?",
    ]
    "The upstairs toilet has flooded" => [
      "Can anyone recommend a plumber?",
      "Is that a water feature I can hear?",
      "Have you had the ceiling painted?",
    ]
    "Alex texted the wrong group chat" => [
      "Heard any good gossip?",
      "Isn't it easy to keep in touch these days?",
      "What's the last message you sent?",
    ]
    "Lee is out on bail" => [
      "Have you ever done jury duty?",
      "Seen any good courtroom dramas?",
      "Are you free for the next few months?",
    ]
    "Nobody finished Robin's novel" => [
      "What did you think of the ending?",
      "Shall we start a book club?",
      "What's the last thing you couldn't put down?",
    ]
    "Kim's mother has moved in for good" => [
      "What do you do with your spare room?",
      "Do you see much of your family?",
      "Isn't it nice to have the place to yourself?",
    ]

    // Family wedding
    "The groom's ex is at table four" => [
      "So, how do you know the happy couple?",
      "Who did the seating plan?",
      "Do you ever forget your first love?",
    ]
    "Grandma has changed her will" => [
      "Who's the favorite grandchild?",
      "Will the old house stay in the family?",
      "What would you do with a windfall?",
    ]
    "The cake fell down the stairs" => [
      "Have you saved room for dessert?",
      "Do you do much baking?",
      "Does this place have an elevator?",
    ]
    "The bride's spray tan is orange" => [
      "Isn't she glowing?",
      "Have you been somewhere sunny?",
      "Who chose the color scheme?",
    ]
    "The best man pawned the rings" => [
      "Is that real gold?",
      "Which friend would you trust with anything?",
      "Do you know a good jeweler?",
    ]
    "The honeymoon airline went bust" => [
      "Are you all packed?",
      "Window seat or aisle?",
      "Do you ever bother with travel insurance?",
    ]
    "Uncle Ray's karaoke solo" => [
      "Is anyone in the family musical?",
      "What do you sing in the shower?",
      "Isn't the sound system powerful?",
    ]
    "A DNA test found a surprise cousin" => [
      "Have you ever traced your family tree?",
      "Hasn't he got his father's nose?",
      "Is that all of the relatives, then?",
    ]
    "The photographer deleted everything" => [
      "When do we get to see the album?",
      "Which picture will go on the mantelpiece?",
      "Do you ever back up your computer?",
    ]
    "A hawk got the wedding doves" => [
      "Do you do any birdwatching?",
      "Isn't nature wonderful?",
      "Is that a feather on your shoulder?",
    ]
    "The newlyweds' house is sinking" => [
      "How are you settling in?",
      "Isn't property a solid investment?",
      "Have you ever wanted a basement?",
    ]
    "The caterers were never paid" => [
      "What does a spread like this cost?",
      "Should we tip the waiters?",
      "Aren't the staff quiet tonight?",
    ]

    // Office party
    "Layoffs start on Monday" => [
      "Any plans for next week?",
      "Isn't the team getting big?",
      "Shall we all do this again next year?",
    ]
    "The boss is dating the auditor" => [
      "Do you ever mix business with pleasure?",
      "Who's been staying late over the accounts?",
      "Did you bring a plus-one?",
    ]
    "Everyone's salary was leaked" => [
      "Do you feel valued here?",
      "Who can afford the next round?",
      "Have you ever asked for a raise?",
    ]
    "We know who steals the lunches" => [
      "What's your favorite sandwich?",
      "Anything good in the fridge?",
      "Do you bring your own food to work?",
    ]
    "Pat's sick day was spent skiing" => [
      "Are you feeling better?",
      "Have we had much snow this year?",
      "What's your best cure for a cold?",
    ]
    "Chris forgot the camera was on" => [
      "What do you wear to work from home?",
      "Did I miss anything on this morning's call?",
      "Do you dance when nobody's watching?",
    ]
    "The intern is the owner's son" => [
      "How did you get your first job?",
      "Is it what you know, or who you know?",
      "What does your father do?",
    ]
    "The office goldfish is dead" => [
      "Anyone for sushi?",
      "Been to the aquarium lately?",
      "Whose turn is it to clean the tank?",
    ]
    "Dana's degree is made up" => [
      "Where did you go to college?",
      "What was your thesis about?",
      "Do you go to your class reunions?",
    ]
    "The manager's face-lift" => [
      "How old would you say I am?",
      "Why do you look so surprised?",
      "Which moisturizer do you use?",
    ]
    "Morgan has been living in the stockroom" => [
      "How long is your commute?",
      "Who's always first in and last out?",
      "When's the housewarming?",
    ]
    "Our team lost the cup 14–0" => [
      "Did anyone catch the final score?",
      "Who was in goal?",
      "Isn't it the taking part that counts?",
    ]

    else => []
  }
}
