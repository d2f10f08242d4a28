// A lead is the distance along the ground from a pole to each of its anchors, in feet. A shorter
// one makes a guy steeper, and it then has to pull harder to hold the same pole.

pub const shortest_lead = 10
pub const longest_lead = 60

// A lead that the technician may set.
pub type Lead = Int where shortest_lead <= it <= longest_lead

// If none is set, the page tries its own, in this order.
pub const usual_lead = 30
pub const own_leads: List<Lead> = [usual_lead, 25, 20, 15, 35, 40, 45]
pub const shortest_own_lead: Int = own_leads.min() else panic("the page has leads of its own")
pub const longest_own_lead: Int = own_leads.max() else panic("the page has leads of its own")
