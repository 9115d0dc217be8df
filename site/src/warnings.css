.doubt { overflow-wrap: anywhere }
