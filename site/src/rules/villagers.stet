// The village has one farmer for each crop, so that the player gets to know them.
import ./crops { Crop }
import ./puzzle { Farmer }

table grower_of(crop: Crop) -> Str {
  :barley     => "Amina"
  :olives     => "Bashir"
  :melons     => "Dalia"
  :rice       => "Idris"
  :grapes     => "Lucía"
  :saffron    => "Noor"
  :onions     => "Omar"
  :tomatoes   => "Pilar"
  :maize      => "Rafa"
  :mint       => "Salma"
  :lettuces   => "Tomás"
  :sunflowers => "Yusuf"
}

// They're listed by name, so their order says nothing about where their shares lie.
pub fn growers_of(crops: [Crop]) -> List<Farmer> {
  crops.map(crop => Farmer { name: grower_of(crop), crop }).sorted_by(farmer => farmer.name)
}
