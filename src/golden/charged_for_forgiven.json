{"began":"2027-01-06T18:00:00Z","speed":1,"last_reading":{"boot":"earlier","uptime":60,"date":"2027-01-07T01:01:30Z"},"firing":{"plan":{"stages":[{"temperature":550.0,"rate":300},{"temperature":550.0,"rate":300,"soak":3600},{"temperature":500.0,"rate":100}],"limits":{"bands":[{"low":0.0,"high":2000.0,"rate":300}],"tolerance":5.0,"continue_within":{"degrees":15.0,"time":900},"reheat_rate":80,"give_up_past":{"degrees":300.0,"time":10800},"forgiveness":{"below":600.0,"time":18000}},"cooling_stage":2},"course":{"stage":3,"soaked":0.0,"target":185.208,"is_given_up":true},"temperature":185.208,"age":25290.0,"events":[{"at":0,"temperature":20.0,"what":"started"},{"at":6420.0,"temperature":550.0,"what":{"stage_ended":[0,0.0]}},{"at":24540.0,"temperature":178.308,"what":{"resumed":{"last_temperature":550.0,"last_course":{"stage":1,"soaked":600.0,"target":550.0,"is_given_up":false},"outage":{"away":{"time":17520.0,"is_known":true},"total_away":0.0,"heat_lost":371.692,"was_cooling":false,"heat_work":0.0},"decision":"forgive","revised":{"stage":1,"soaked":600.0,"target":178.308,"is_given_up":false}}}},{"at":25290.0,"temperature":185.208,"what":{"resumed":{"last_temperature":188.308,"last_course":{"stage":1,"soaked":600.0,"target":190.808,"is_given_up":false},"outage":{"away":{"time":600.0,"is_known":true},"total_away":600.0,"heat_lost":364.792,"was_cooling":false,"heat_work":0.0},"decision":{"give_up":"too_cold"},"revised":{"stage":2,"soaked":0.0,"target":185.208,"is_given_up":true}}}},{"at":25290.0,"temperature":185.208,"what":{"stage_ended":[2,0.0]}}],"time_away":600.0,"heat_work":0.0,"time_forgiven":17520.0,"hottest":185.208}}