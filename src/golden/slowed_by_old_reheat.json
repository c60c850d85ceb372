{"began":"2027-01-06T18:00:00Z","speed":1,"last_reading":{"boot":"earlier","uptime":60,"date":"2027-01-06T21:05:00Z"},"firing":{"plan":{"stages":[{"temperature":300.0,"rate":300},{"temperature":300.0,"rate":300,"soak":21600},{"temperature":250.0,"rate":100}],"limits":{"bands":[{"low":0.0,"high":2000.0,"rate":300}],"tolerance":2.0,"continue_within":{"degrees":15.0,"time":900},"reheat_rate":20,"give_up_past":{"degrees":300.0,"time":10800}},"cooling_stage":2},"course":{"stage":1,"soaked":2580.0,"target":290.821,"is_given_up":false,"reheat_to":300.0},"temperature":290.821,"age":11100.0,"events":[{"at":0,"temperature":20.0,"what":"started"},{"at":3390.0,"temperature":300.0,"what":{"stage_ended":[0,0.0]}},{"at":5310.0,"temperature":279.768,"what":{"resumed":{"last_temperature":300.0,"last_course":{"stage":1,"soaked":720.0,"target":300.0,"is_given_up":false},"outage":{"away":{"time":1200.0,"is_known":true},"total_away":1200.0,"heat_lost":20.232,"was_cooling":false,"heat_work":0.0},"decision":"reheat","revised":{"stage":1,"soaked":720.0,"target":279.768,"is_given_up":false,"reheat_to":300.0}}}},{"at":11100.0,"temperature":290.821,"what":{"resumed":{"last_temperature":300.0,"last_course":{"stage":1,"soaked":2580.0,"target":300.0,"is_given_up":false,"reheat_to":300.0},"outage":{"away":{"time":600.0,"is_known":true},"total_away":1800.0,"heat_lost":9.179,"was_cooling":false,"heat_work":0.0},"decision":"carry_on","revised":{"stage":1,"soaked":2580.0,"target":290.821,"is_given_up":false,"reheat_to":300.0}}}}],"time_away":1800.0,"heat_work":0.0,"time_forgiven":0.0,"hottest":300.0}}