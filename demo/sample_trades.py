"""Prints a trade file for tomorrow."""
from datetime import datetime, timedelta, timezone

day = (datetime.now(timezone.utc) + timedelta(days=1)).date()
print(f"""id,partner,side,start,end,mw
T1,ALPHA,buy,{day}T08:00:00Z,{day}T12:00:00Z,25
T2,ALPHA,sell,{day}T10:00:00Z,{day}T12:00:00Z,7.5
T3,BETA,sell,{day}T08:00:00Z,{day}T09:00:00Z,10
T4,GAMMA,buy,{day}T17:00:00Z,{day}T17:15:00Z,900""")
