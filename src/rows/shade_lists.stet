// The shades that suit one customer.

pub data ShadeList { shade_ids: List<Text> }
