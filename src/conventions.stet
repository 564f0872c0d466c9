// Choices that hold for the whole game, which any formula can link to.

// The conventions' numbers of options may multiply to no more than this.
pub const most_settings = 1024

// Every choice that's linked to the convention has its id.
pub data Convention { id: Int, name: Text, options: List<Text> }
