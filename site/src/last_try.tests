import ./chart { entry_at }
import ./physics/pour { Pour }

fn layers_at(seconds: F64) -> Int? {
  dropped = [entry_at(2.0, layer_count: 3), entry_at(4.0, layer_count: 2)]
  LastTry(Serving(Pour {}), dropped).at(seconds)?.layer_count
}

test layers_at {
  -0.1 => none
  0.0  => 0
  1.9  => 0
  2.0  => 3
  3.9  => 3
  4.0  => 2
  4.1  => none
}
