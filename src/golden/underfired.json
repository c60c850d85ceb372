{"stet_version":2,"began":"2027-01-06T06:00:00Z","speed":1,"last_reading":{"boot":"earlier","uptime":60,"date":"2027-01-06T18:21:30Z"},"firing":{"plan":{"stages":[{"temperature":540.0,"rate":150},{"temperature":600.0,"rate":60},{"temperature":1222.0,"rate":100},{"temperature":1222.0,"rate":100,"soak":630},{"temperature":1000.0,"rate":150}],"limits":{"bands":[{"low":540.0,"high":600.0,"rate":60},{"low":0.0,"high":2000.0,"rate":150}],"tolerance":5.0,"continue_within":{"degrees":15.0,"time":600},"reheat_rate":80,"give_up_past":{"degrees":300.0,"time":10800}},"cooling_stage":4,"aim":{"cone":"cone_6","accepted":100}},"course":{"stage":5,"soaked":0.0,"target":1000.0,"is_given_up":false},"temperature":1000.0,"age":44490.0,"events":[{"at":0,"temperature":20.0,"what":"started"},{"at":12510.0,"temperature":540.0,"what":{"stage_ended":[0,0.0]}},{"at":16110.0,"temperature":600.0,"what":{"stage_ended":[1,0.0]}},{"at":38520.0,"temperature":1222.0,"what":{"stage_ended":[2,0.0]}},{"at":39150.0,"temperature":1222.0,"what":{"stage_ended":[3,630.0]}},{"at":44490.0,"temperature":1000.0,"what":{"stage_ended":[4,0.0]}}],"time_away":0.0,"heat_work":1559.259211,"time_forgiven":0.0,"hottest":1000.0}}