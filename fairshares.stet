// Divides capacity in each round among users with changing demands. Those who lend unused shares
// earn credit, which gives them priority in later bursts.

pub module
