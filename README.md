# Scripture Leaf Scan Library

An HTTP service that orders scans of loose scripture leaves, finds missing sides and assembles a reading copy from several printings of the same blocks.
