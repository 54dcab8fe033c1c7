// A preview lists a job by its spot, which only a decoy has. The server and the page both read it
// with this. It's generic since the page can't import the server's type for a spot.
pub type Duty<Spot> = counter | decoy(Spot)

pub fn of<Spot>(take spot: Spot?) -> Duty<Spot> { :decoy(spot else return :counter) }
