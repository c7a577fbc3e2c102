// What the builder says about a tank.
import ./measures { Euros, TankSize }

pub type TankName = Text
  where not it.is_blank() and it.char_count() <= 80, "Enter a name of up to 80 characters."

pub type Description = Text
  where it.char_count() <= 2_000, "Keep the description to 2,000 characters."

pub data Listing { name: TankName, size: TankSize, price: Euros, description: Description = "" }
