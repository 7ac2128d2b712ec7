// The state of the interface.
import ./name { Name }

pub data App { name: Name = Name.new(), typed_name: Text = "" }
