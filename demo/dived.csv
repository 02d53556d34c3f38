task,minutes,max_wave_m,max_current_m_s,can_pause,setup_minutes,start_within_minutes
Set up on site,240,3.0,1.5,no,,
Clean and inspect the brace,600,2.0,0.5,yes,30,
Cut out the crack,360,2.0,0.5,yes,30,
Seal,120,1.5,0.5,no,20,
Heat,60,2.0,1.0,no,,120
Weld,540,1.75,1.0,no,15,0
Test the weld,240,2.0,0.5,yes,45,
Recover the habitat,120,1.5,0.5,no,,
