task,minutes,max_wave_m,max_current_m_s,can_pause
Set up on site,240,3.0,1.5,no
Clean and inspect the brace,600,2.0,0.5,yes
Lower and seal the habitat,180,1.5,0.5,no
Cut out the crack,360,2.0,0.5,yes
Weld,540,1.75,1.0,no
Test the weld,240,2.0,0.5,yes
Recover the habitat,120,1.5,0.5,no
