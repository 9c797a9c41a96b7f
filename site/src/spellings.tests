// The hours that the page tests touch on the dial, named for the words that they spell.

// Day 1's dial reads LONDFUWHATERSFINGBMOEADY, from midnight.
pub const ate: List<Int> = [8, 9, 10]
pub const fig: List<Int> = [13, 14, 16]
pub const fin: List<Int> = [13, 14, 15]
pub const hat: List<Int> = [7, 8, 9]
pub const moon: List<Int> = [18, 19, 1, 2]
pub const sing: List<Int> = [12, 14, 15, 16]
pub const water: List<Int> = [6, 8, 9, 10, 11]

// This takes the other F, and so claims twelve hours.
pub const long_fin: List<Int> = [4, 14, 15]

// DEN fits the dial, but no E lies between this D and this N.
pub const den: List<Int> = [22, 20, 2]

// FING isn't a word, and STAR's letters don't come clockwise.
pub const fing: List<Int> = [13, 14, 15, 16]
pub const star: List<Int> = [12, 9, 8, 11]

// Day 12's dial reads OELADPMALTEFOXLGLADDTHRE.
pub const fox: List<Int> = [11, 12, 13]
pub const glad: List<Int> = [15, 16, 17, 19]
pub const lap: List<Int> = [2, 3, 5]
pub const led: List<Int> = [2, 10, 18]
pub const mat: List<Int> = [6, 7, 9]
pub const three: List<Int> = [20, 21, 22, 23, 1]

// The daily spring of January 9, 2027 reads IRERSILISTMATEKNIDLHISTA.
pub const mate: List<Int> = [10, 11, 12, 13]

// A word for each farmer, in their order. Day 1's earn the gleaner's harvest too.
pub const day_1_win: List<List<Int>> = [sing, ate]
pub const day_12_win: List<List<Int>> = [glad, fox, mat, three, lap]
