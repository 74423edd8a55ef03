// Which crevasse the player is at, and the arch that they're building there.
import ./charted

pub var number = 1
pub var crevasse = charted.crevasses[0]
pub var order = @crevasse.layout_of(@crevasse.opening)

pub live built = @crevasse.build(@order)
pub live fit = @crevasse.fit(@built)
