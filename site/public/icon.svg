<svg xmlns="http://www.w3.org/2000/svg" viewBox="-24 -40 52 52">
  <rect x="-24" y="-40" width="52" height="52" rx="10" fill="#e3eaf7"/>
  <path d="M-13-10V0M-9-10V0M4-10V0M8-10V0" stroke="#1f1510" stroke-width="3"/>
  <path d="M-15-8Q-20-14-15-20L2-25L8-7Q-4-5-15-8" fill="#38241a"/>
  <path d="M-5-22Q2-30 8-27Q14-24 15-17L12-5H-2Z" fill="#6f4523"/>
  <path d="M10-21Q16-26 21-20L24-11L17-3L15-8Q9-10 10-21" fill="#1f1510"/>
</svg>
