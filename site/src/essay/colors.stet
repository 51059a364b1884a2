// Every figure takes an instrument's color from here, and style.css says what each color is.
import ../music/instrument { Instrument }

// The class that gives an element, and all that's in it, the color of this instrument's family.
pub fn color_of(player: Instrument) -> HtmlName { "voice-{player.family.name}" }
