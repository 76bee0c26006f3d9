// The deck of conversation starters, which fills a round when the candidates have too few of their
// own. Each is harmless small talk that would be a blunder at some party, and each theme has one
// line of attack, so that steering away from it means something.

pub const by_theme: [[Str]] = [
  // Love
  [
    "So, is anyone seeing anyone?",
    "What's the best wedding you've been to?",
    "How did you two meet?",
    "Do you believe in love at first sight?",
    "Do you stay friends with your exes?",
    "Doing anything for Valentine's Day?",
  ],
  // Money
  [
    "What would you do if you won the lottery?",
    "Bought anything nice lately?",
    "Shall we split the bill?",
    "Does anyone have a good investment tip?",
    "Are you a saver or a spender?",
    "Isn't everything expensive these days?",
  ],
  // Work
  [
    "How's work?",
    "Do you get along with your boss?",
    "Where do you see yourself in five years?",
    "Ever thought of starting a business?",
    "What was your worst job interview?",
    "Busy week at the office?",
  ],
  // Food and drink
  [
    "Who made this? It's delicious.",
    "Can I top up your glass?",
    "Tried any good restaurants?",
    "What's your signature dish?",
    "Is there any cake left?",
    "Is there anything you won't eat?",
  ],
  // Getting about
  [
    "Going anywhere nice this summer?",
    "How was the drive over?",
    "Would you ever live abroad?",
    "Did you find somewhere to park?",
    "Beach or mountains?",
    "Have you ever been on a boat?",
  ],
  // Animals and the outdoors
  [
    "Are you a cat person or a dog person?",
    "Did you have pets growing up?",
    "How's the garden coming along?",
    "Anyone up for a camping trip?",
    "Can you keep a houseplant alive?",
    "Which animal would you be?",
  ],
  // Family
  [
    "How are your parents?",
    "Do you want children?",
    "Who do you take after?",
    "Where are you spending the holidays?",
    "Any good family heirlooms?",
    "Were you the favorite child?",
  ],
  // Home
  [
    "I love what you've done with the place.",
    "What are the neighbors like?",
    "Are you any good at fixing things?",
    "Ever thought of moving?",
    "Which way is the bathroom?",
    "Who does the dishes in your house?",
  ],
  // Looks and health
  [
    "Have you done something to your hair?",
    "Where did you get that outfit?",
    "Have you been working out?",
    "You look well. What's your secret?",
    "Sleeping all right?",
    "Would you ever get a tattoo?",
  ],
  // Screens
  [
    "Can I see your photos?",
    "Did you get my message?",
    "Seen anything good on TV?",
    "Is that a new phone?",
    "Who's worth following online?",
    "Could I have the Wi-Fi password?",
  ],
  // Pastimes
  [
    "Shall we put some music on?",
    "Did anyone catch the game?",
    "Read any good books?",
    "Do you have a hidden talent?",
    "Would anyone like to say a few words?",
    "Who's up for a round of cards?",
  ],
  // Conscience
  [
    "Have you ever been in trouble with the law?",
    "Can you keep a secret?",
    "What were you like at school?",
    "Is it ever all right to lie?",
    "Do you hold a grudge?",
    "Could I borrow something of yours?",
  ],
]
