// Plans a wheel from the accuracy that its maker wants.
import ./goal { Goal, growth_for }
import ./trial { UsableGrowth }

pub data Plan { goal: Goal, growth: UsableGrowth }

pub fn Plan.new(goal: Goal) -> Plan { Plan { goal, growth: growth_for(goal) } }
