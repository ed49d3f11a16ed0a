// The words that aren't names, grouped by what they do. The groups mix all the languages' words.
import ./language { Language }

pub fn set_of(words: Str) -> Set<Text> { Set.of(words.words().list().map(word => "{word}")) }

// These head a block that belongs to the function around it.
pub const control = set_of("if else for foreach while do switch try catch finally elseif case")

pub const containers = set_of("class struct interface enum namespace impl trait")
pub const functions = set_of("function func fun fn")
pub const selves = set_of("this $this self super")
pub const binders = set_of("let var const val final mut")
pub const types = set_of("int long short char float double bool boolean byte void unsigned auto")

pub const assigners = set_of("= += -= *= /= %= &= |= ^= .= <<= >>= ??= **= &&= ||= >>>= ~/= &^=")

// A value comes next, so a name after one of these is being read.
pub const leads = set_of(
  "return new throw case else do in of is typeof instanceof sizeof await yield echo delete extends implements throws"
)

const shared = set_of("if else for return break continue const true false")

// The other keywords that the reader cares about. One language's keyword is an everyday name in
// another, as in `int val` and `const char`, so each language has its own.
table own_words(language: Language) -> Str {
  :c          => """
    auto bool case char default do double enum float int long short sizeof static struct switch
    unsigned void while
    """
  :cpp        => """
    auto bool case catch char class default delete do double enum float int long namespace new
    private protected public short sizeof static struct switch this throw try unsigned using void
    while
    """
  :csharp     => """
    abstract as async await bool byte case catch char class default do double enum finally float
    foreach in int interface is long namespace new null private protected public short sizeof static
    struct switch this throw try typeof using var void while yield
    """
  :css        => "import var"
  :dart       => """
    abstract as async await bool case catch class default do double enum export extends final
    finally implements import in int interface is new null static super switch this throw try var
    void while yield
    """
  :go         => "bool byte case default defer func import int interface package range struct switch var"
  :java       => """
    abstract boolean byte case catch char class default do double enum extends final finally float
    implements import instanceof int interface long new null package private protected public short
    static super switch this throw throws try var void while yield
    """
  :javascript => """
    as async await case catch class default delete do enum export extends finally function
    implements import in instanceof interface let new null of private protected public static super
    switch this throw try typeof var void while yield
    """
  :kotlin     => """
    abstract as catch class do enum final finally fun import in interface is null package private
    protected public super this throw try val var when while
    """
  :php        => """
    $this abstract as bool case catch class default define do echo elseif enum extends final finally
    float foreach function implements instanceof int interface namespace new null private protected
    public self static switch throw trait try var void while yield
    """
  :rust       => "as async await bool char enum fn impl in let match mut self static struct super trait while"
}

const own_sets = Language.all.map(language => set_of(own_words(language)))

pub fn is_reserved(word: Str, language: Language) -> Bool {
  shared.has(word) or own_sets[Int(language)].has(word)
}

pub fn introduces_name(word: Str) -> Bool {
  binders.has(word) or functions.has(word) or containers.has(word) or word == "as"
}
