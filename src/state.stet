// The one board that all connections share.
import shared_state { SharedState }
import ./board { Board }

pub shared port Shared = SharedState<Board>

pub fn new(take board: Board) -> SharedState<Board> { shared_state.new(board) }
