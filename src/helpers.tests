// Values that the tests of registering share.
import addr { Endpoint }

pub fn at(time: Duration) -> MonotonicTime { MonotonicTime.distant_past() + time }

pub fn from_port(port: u16) -> Endpoint { Endpoint { address: :v4(0x7f00_0001), port } }
