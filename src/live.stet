// What the connections share: the edition that requests are answered from.
must only panic explicitly

import ./edition { Edition }

pub shared port Live = State { current, replace }

pub type State { edition: Frozen<Edition> }

pub fn State.new(take edition: Frozen<Edition>) -> State { State { edition } }

fn State.current(self) -> Frozen<Edition> { @edition }

fn State.replace(edit self, take edition: Frozen<Edition>) { @edition = edition }
