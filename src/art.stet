// The small pictures. A site's is drawn in a square of 20 units, with its corner at the origin.
import markup
import ./svg

pub fn attic() -> Html {
  outlined("""
    <path d="M3.5 11V18.5H16.5V11L10 4Z" fill="#fff6e6"/>
    <path d="M0.5 11.5L10 1.5L19.5 11.5L17.5 13L10 5.2L2.5 13Z" fill="#c8503c"/>
    <circle cx="10" cy="12.5" r="2.4" fill="#33261a"/>
    """)
}

pub fn barrel() -> Html {
  outlined("""
    <path d="M5 1.5H15Q19.5 10 15 18.5H5Q0.5 10 5 1.5Z" fill="#c08a4c"/>
    <path d="M3.4 5.5H16.6M3.4 14.5H16.6" stroke-width="1.6"/>
    <circle cx="10" cy="10" r="1.5" fill="#33261a"/>
    """)
}

pub fn chimney() -> Html {
  outlined("""
    <path d="M5 9H15V19H5Z" fill="#d0745a"/>
    <path d="M3.5 6H16.5V9H3.5Z" fill="#8d8f99"/>
    <path d="M5 12.3H15M5 15.6H15M10 9V12.3M8 12.3V15.6M12 15.6V19" stroke-width="0.7"/>
    <path d="M7 6V2H13V6" fill="#d0745a"/>
    """)
}

pub fn dovecote() -> Html {
  outlined("""
    <path d="M9 14H11V19.5H9Z" fill="#c08a4c"/>
    <path d="M4 7H16V14H4Z" fill="#ffffff"/>
    <path d="M2 7L10 1L18 7Z" fill="#4f8fc4"/>
    <path d="M6.3 13.5V11A1.2 1.2 0 0 1 8.7 11V13.5ZM11.3 13.5V11A1.2 1.2 0 0 1 13.7 11V13.5Z" fill="#33261a"/>
    """)
}

pub fn elm() -> Html {
  outlined("""
    <path d="M8 11H12L13 19H7Z" fill="#a9743c"/>
    <path d="M5 12.5A3.7 3.7 0 0 1 5 5A5.2 5.2 0 0 1 15 5A3.7 3.7 0 0 1 15 12.5Z" fill="#63a84b"/>
    <ellipse cx="10" cy="15.7" rx="0.6" ry="1.1" fill="#33261a"/>
    """)
}

pub fn flowerpot() -> Html {
  outlined("""
    <path d="M10 6V10"/>
    <path d="M7 1L8.7 2.5L10 0.7L11.3 2.5L13 1V4A3 3 0 0 1 7 4Z" fill="#e0559c"/>
    <path d="M5 12.5H15L13.5 19H6.5Z" fill="#dd8550"/>
    <path d="M4 9.5H16V12.5H4Z" fill="#dd8550"/>
    """)
}

pub fn grotto() -> Html {
  outlined("""
    <path d="M0.7 18L3 8L8 3L14 4L17.5 9L19.3 18Z" fill="#9a90b8"/>
    <path d="M6.5 18V13A3.5 4 0 0 1 13.5 13V18Z" fill="#33261a"/>
    """)
}

pub fn hayloft() -> Html {
  outlined("""
    <path d="M2 19V9L5 4L10 1.5L15 4L18 9V19Z" fill="#b8452f"/>
    <path d="M8 5.5H12V9.5H8Z" fill="#f5d442"/>
    <path d="M6.5 12H13.5V19H6.5ZM6.5 12L13.5 19M13.5 12L6.5 19" fill="#fff6e6"/>
    """)
}

// A scout on her way to some honeycomb. It's 230 units wide and 70 high.
pub fn scout() -> Html {
  cell: Html = "<path d=\"M0 -14L12 -7V7L0 14L-12 7V-7Z\" stroke=\"#c98f12\" stroke-width=\"1.5\"/>"
  outlined("""
    <path d="M2 30C30 8 62 8 58 26S30 34 46 22S78 40 98 36" stroke="#b9ab94" stroke-width="1.5" stroke-dasharray="2 5"/>
    <g fill="#fdf1cf">{svg.moved(191, 22, cell)}{svg.moved(203, 43, cell)}</g>
    <g fill="#f5b82e">{svg.moved(179, 43, cell)}{svg.moved(215, 22, cell)}</g>
    <g transform="translate(126 38) rotate(-8)" stroke-width="1.5">
    <ellipse cx="-7" cy="-17" rx="7" ry="12" transform="rotate(-25 -7 -17)" fill="#e3f2fb"/>
    <ellipse cx="4" cy="-17" rx="6" ry="11" transform="rotate(15 4 -17)" fill="#e3f2fb"/>
    <path d="M-18 -3L-25 0L-18 3Z" fill="#33261a"/>
    <ellipse rx="19" ry="13" fill="#f5b82e"/>
    <path d="M-9 -11Q-13 0 -9 11M1 -12.5Q-3 0 1 12.5" stroke-width="5" stroke-linecap="butt"/>
    <path d="M12 -10Q14 -19 20 -19M15 -8Q19 -14 25 -13M10 4Q13 7 16 4"/>
    <circle cx="12" cy="-3" r="1.3" fill="#33261a"/>
    </g>
    """)
}

fn outlined(shapes: Html) -> Html {
  """
    <g fill="none" stroke="{svg.ink}" stroke-linejoin="round" stroke-linecap="round">
    {shapes}
    </g>

    """
}
