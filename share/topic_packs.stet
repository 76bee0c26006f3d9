// Ready-made topics, for a host who'd rather start playing than writing. Their starters are in
// src/pack_starters.stet.

pub type Pack = dinner_party | wedding | office

pub table Pack.title(self) -> Str {
  :dinner_party => "Dinner party"
  :wedding      => "Family wedding"
  :office       => "Office party"
}

pub fn Pack.topics(self) -> List<Text> {
  match self {
    :dinner_party => [
      "The hosts are getting divorced",
      "Sam was fired this morning",
      "The lasagna is inedible",
      "Priya lost her savings on crypto",
      "The dog sitter lost the dog",
      "Martin's new toupee",
      "Jo reversed into the host's car",
      "The upstairs toilet has flooded",
      "Alex texted the wrong group chat",
      "Lee is out on bail",
      "Nobody finished Robin's novel",
      "Kim's mother has moved in for good",
    ]
    :wedding => [
      "The groom's ex is at table four",
      "Grandma has changed her will",
      "The cake fell down the stairs",
      "The bride's spray tan is orange",
      "The best man pawned the rings",
      "The honeymoon airline went bust",
      "Uncle Ray's karaoke solo",
      "A DNA test found a surprise cousin",
      "The photographer deleted everything",
      "A hawk got the wedding doves",
      "The newlyweds' house is sinking",
      "The caterers were never paid",
    ]
    :office => [
      "Layoffs start on Monday",
      "The boss is dating the auditor",
      "Everyone's salary was leaked",
      "We know who steals the lunches",
      "Pat's sick day was spent skiing",
      "Chris forgot the camera was on",
      "The intern is the owner's son",
      "The office goldfish is dead",
      "Dana's degree is made up",
      "The manager's face-lift",
      "Morgan has been living in the stockroom",
      "Our team lost the cup 14–0",
    ]
  }
}
